// What the head gardener should know about the plan as it stands, and what she could do about it.
import ../desk
import ../edits
import ../foresight
import ../ledger { Round, tolerance }
import ../park
import ../spotlight
import ../swaps { Swap }
import ../weeks
import ../wording { listed }
import ../wording/about_diary
import ../wording/about_rounds
import ../wording/about_swaps
import ../wording/about_trees
import ./swap_button { OfferSection, SwapButton }
import ./tree_names { WholeNames }

pub view Remarks() {
  <OfferSection class="remarks" tabindex="-1">
    <h2>"How Things Stand"</h2>
    if desk.figures.uncovered.is_empty() {
      if not desk.summer.shut.is_empty() { <Burdens/> }
      <Loans/>
      <ShortHanded/>
      <Overwork/>
      <Balance/>
      if desk.summer.shut.is_empty() and desk.suggestions.is_empty() and not desk.is_ahead {
        <Invitation/>
      }
    } else {
      <Uncovered/>
    }
    <TroubleAhead/>
  </OfferSection>
}

view Uncovered() {
  trees = desk.figures.uncovered
  reason = if desk.summer.has_water() { "nobody is here" } else { "every tap is shut" }

  <div class="uncovered-trees" role="alert">
    <strong>"{wording.count_of_trees(trees.size)} are uncovered, because {reason}."</strong>
    <p><WholeNames text={trees.map(park.tree_name).join(", ")}/></p>
  </div>
}

view Burdens() {
  <p class="shut-taps">
    "With the {listed(desk.summer.shut.map(tap => "{tap.label}"))} shut, there is {desk.figures.growth()}% more to carry."
  </p>
  <p class="yardstick">"Compared with what each would carry if you turned every tap on now:"</p>
  <ul class="burdens">
    for round in desk.figures.burdens() { <Burden round={round}/> }
  </ul>
}

view Burden(round: Round) {
  amount = "{round.extra.abs().with_commas()} can-paces"

  <li class.falls={round.extra < 0} style.border-color={round.badge.color}>
    "{round.gardener.name}’s burden {if round.extra < 0 { "falls" } else { "grows" }} by "
    if round.usual_load() == 0 {
      <strong>{amount}</strong> ", from nothing."
    } else {
      <strong>{about_rounds.growth(round)}</strong> ", or {amount}."
    }
  </li>
}

view Loans() {
  for at, sentence in about_trees.loans(desk.summer) key at { <p class="loans">{sentence}</p> }
}

view ShortHanded() {
  lack = desk.outlook.trouble() else return
  week = if desk.is_ahead { "The week of {weeks.name(desk.outlook.week())}" } else { "This week" }

  <p class="trouble">"{week} {about_diary.trouble_after_week(lack)}."</p>
}

view Overwork() {
  names =
    desk.figures.rounds.filter(round => round.is_overworked()).map(round => round.gardener.name)

  if not names.is_empty() {
    <p class="overwork">"{listed(names)} will need more hours than they have."</p>
  }
}

view TroubleAhead() {
  if foresight.is_catching_up {
    <p class="catching-up">"The diary is catching up…"</p>
    return
  }

  ahead = foresight.foretold else return

  if ahead.next_trouble(desk.outlook.week()) is some(outlook)
      and outlook.trouble() is some(trouble) {
    <p class="trouble">
      "Looking ahead, the week of " <strong>{weeks.name(outlook.week())}</strong>
      " {about_diary.trouble_after_week(trouble)}."
    </p>
  }
}

view Balance() {
  gap = desk.figures.widest_gap()

  if gap <= tolerance {
    <p class="balance">
      "Every tree has a keeper, and every load is within about {max(gap, 1)}% of a fair share."
    </p>
  } else if desk.is_ahead {
    <p class="balance">"Loads are up to {gap}% from fair."</p>
  } else if desk.suggestions.is_empty() {
    <p class="balance">
      "Loads are up to {gap}% from fair, and no single swap would do much good. "
      if desk.summer.swaps_only_loans() {
        "Only loans are swapped during an absence. A new deal may help."
      } else {
        "A new deal or fewer pins may."
      }
    </p>
    <DealWarning/>
  } else {
    <Swaps gap={gap}/>
  }
}

view Swaps(gap: Int) {
  live gain = swaps.gain_from(desk.summer, desk.suggestions)
  live terms = about_swaps.how_long_they_last(desk.summer, desk.suggestions)

  count = desk.suggestions.size

  <p class="balance">
    "Loads are up to {gap}% from fair. "
    if @gain is some(gain) { {about_swaps.promised_gain(desk.summer, count, gain)} }
  </p>
  <ul class="swaps">
    for swap in desk.suggestions { <Suggestion swap={swap}/> }
  </ul>
  if @terms is some(terms) { <p class="terms"><WholeNames text={terms}/></p> }
  <div class="row">
    if count > 1 {
      <SwapButton id="all-swaps" shown={desk.suggestions}>
        if count == 2 { "Make both swaps" } else { "Make all {count} swaps" }
      </SwapButton>
    }
    <button class="link" on.click={edits.make(:deal)}>"or deal afresh"</button>
  </div>
  <DealWarning/>
}

view DealWarning() {
  if about_swaps.deal_warning(desk.summer) is some(warning) {
    <p class="deal-warning">{warning}</p>
  }
}

view Suggestion(swap: Swap) {
  proposal = about_swaps.proposal(desk.summer, swap)

  <li
    on.pointerenter={spotlight.shine_on(:swap(swap), event)}
    on.pointerleave={spotlight.turn_off()}
  >
    <span><WholeNames text={proposal}/></span>
    <SwapButton id="swap-{swap.tree + 1}" shown={[swap]} aria-label="Swap: {proposal}">
      "Swap"
    </SwapButton>
  </li>
}

// When there's nothing to mend, there's room to say what the page is for.
view Invitation() {
  ranked = desk.labors.sorted()
  (lightest, heaviest) = (ranked[..10].sum(), ranked[ranked.size - 10..].sum())

  <p class="ten-each">
    "Why not ten trees each? The lightest ten come to {lightest.with_commas()} can-paces, and the heaviest ten to {heaviest.with_commas()}."
  </p>
  <p class="invitation">
    "Try shutting off a tap on the map"
    if desk.figures.rounds.any(round => round.gardener.is_away) {
      "."
    } else {
      ", or sending someone away."
    }
  </p>
}
