// The list of gardeners, where their hours and absences are set and their loads are compared.
import widgets/toasts
import ../crew { Badge, Hours }
import ../desk
import ../edits
import ../ledger { Round, percent }
import ../spotlight
import ../wording
import ../wording/about_rounds

pub view Gardeners() {
  // Every bar is drawn to the same scale.
  live longest = desk.figures.rounds.map(round => max(round.load, round.share)).max() else 0

  <ul class="gardeners">
    for round in desk.figures.rounds { <Row round={round} longest={@longest}/> }
  </ul>
}

// A gardener's initial, on their color.
pub view Seal(badge: Badge) {
  <span class="seal" aria-hidden="true" style.background-color={badge.color}>
    {wording.initial(wording.name_of(desk.summer, badge))}
  </span>
}

view Row(round: Round, longest: Int) {
  name = round.gardener.name

  <li class.away={round.gardener.is_away}>
    <Seal badge={round.badge}/>
    <a
      class="name"
      href="#leaf-{round.badge.name}"
      on.pointerenter={spotlight.shine_on(:round(round.badge), event)}
      on.pointerleave={spotlight.turn_off()}
    >
      {name}
    </a>
    <HoursField
      name={name}
      hours={round.gardener.hours}
      on.change={edits.make(:set_hours(round.badge, value))}
    />
    <label class="absence">
      <input
        type="checkbox"
        role="switch"
        aria-label="{name} is away"
        checked={round.gardener.is_away}
        disabled={desk.is_ahead}
        on.change={edits.make(:set_away(round.badge, checked))}
      />
      "away"
    </label>
    if round.gardener.is_away {
      owned = desk.summer.rota.owned_by(round.badge).size
      <p class="load">"Away, with {wording.count_of_trees(owned)} to come home to"</p>
    } else {
      <Bar round={round} longest={longest}/>
      <Load round={round}/>
    }
  </li>
}

view HoursField(name: Str, hours: Hours, on.change: Hours) {
  fn enter(typed: Str) {
    match crew.read_hours(typed) {
      some(wanted) => on.change(wanted)
      none => toasts.show("{crew.hours_rule} {name} keeps {hours}.")
    }
  }

  <span class="hours">
    <button
      class="plain"
      aria-label="An hour less for {name}"
      disabled={desk.is_ahead or hours == 1}
      on.click={on.change(hours - 1)}
    >
      "−"
    </button>
    <input
      inputmode="numeric"
      aria-label="{name}’s hours a week"
      value="{hours}"
      disabled={desk.is_ahead}
      on.change={enter(value)}
    />
    <span aria-hidden="true">"hrs"</span>
    <button
      class="plain"
      aria-label="An hour more for {name}"
      disabled={desk.is_ahead or hours == crew.most_hours}
      on.click={on.change(hours + 1)}
    >
      "+"
    </button>
  </span>
}

// The hatched part is what shut taps have added, if anything, and the mark is at a fair share.
view Bar(round: Round, longest: Int) {
  added = max(round.extra, 0)

  <div class="bar" aria-hidden="true" style.color={round.badge.color}>
    <span class="usual" style.width="{percent(round.load - added, longest)}%"></span>
    <span class="extra" style.width="{percent(added, longest)}%"></span>
    <span class="share" style.left="{percent(round.share, longest)}%"></span>
  </div>
}

view Load(round: Round) {
  <p class="load">
    "{wording.count_of_trees(round.trees.size)}, {round.load.with_commas()} can-paces"
  </p>
  if desk.summer.has_water() {
    <p class="verdict" class.over={round.standing() == :over}>{about_rounds.verdict(round)}</p>
  }
}
