// The diary's table, with a row for each of the twenty weeks.
import fields
import extra/data_table { column }
import ../desk
import ../forecast { Outlook }
import ../foresight
import ../ledger { percent }
import ../weeks { Week }
import ../wording { listed }
import ../wording/about_diary
import ./dateline

// `at` is the week's place in the forecast.
data Line { at: Int }

pub Line is fields.Fields

pub view WeeksAhead() {
  live outlooks: List<Outlook> = if foresight.foretold is some(ahead) { ahead.shown() } else { [] }
  live lines = foresight.foretold.map(_ => List.filled_by(weeks.weeks_shown, at => Line { at }))
  live columns = [
    column("week", "Week", sortable: false, has_data: false),
    column("away", "Away", sortable: false, has_data: false),
    column("shut", "Taps shut", sortable: false, has_data: false),
    column("hours", "The park needs", sortable: false, has_data: false),
    column("outlook", "Outlook", sortable: false, has_data: false),
  ]
  live table = data_table.table(@lines, line => "{line.at}", @columns)

  // Every gauge is drawn to the same scale, in quarter hours.
  live longest = @outlooks.map(it => max(it.quarter_hours(), 4 * it.hours())).max() else 0

  <div class="weeks-ahead" class.stale={foresight.is_catching_up}>
    <p class="status-line" role="status">
      if foresight.is_catching_up {
        "The diary is catching up…"
      } else {
        "Open a week to see its map and leaves."
      }
    </p>
    <data_table.Table table={@table} label="The next twenty weeks" cards={false}>
      view cell(line, field) {
        outlook = @outlooks.get(line.at) else return
        match field {
          "week" => <Opener week={outlook.week()}/>
          "away" => <Away outlook={outlook}/>
          "shut" => <Shut outlook={outlook}/>
          "hours" => <Hours outlook={outlook} longest={@longest}/>
          else => <Verdict outlook={outlook}/>
        }
      }
    </data_table.Table>
    <p class="key">
      "A bar is the hours that the park needs, and its mark the hours of those who are here. "
      "A load in brackets is in can-paces."
    </p>
  </div>
}

view Opener(week: Week) {
  <button
    class="link week"
    aria-label="Open the week of {weeks.name(week)}"
    aria-current={week == desk.outlook.week()}
    on.click={await dateline.turn_to(week)}
  >
    {weeks.name(week)}
  </button>
}

view Away(outlook: Outlook) {
  for round in outlook.figures.rounds {
    if round.gardener.is_away {
      <span class="ribbon" style.--tint={round.badge.color}>{round.gardener.name}</span> " "
    }
  }
}

view Shut(outlook: Outlook) {
  for tap in outlook.season.plan().shut { <span class="ribbon dry">{tap.label}</span> " " }
}

// The gauge is filled to the hours that are needed, and its mark is at the hours that there are.
view Hours(outlook: Outlook, longest: Int) {
  (needed, given) = (outlook.quarter_hours(), 4 * outlook.hours())

  <span class="hours">
    <span class="figure">"{wording.in_hours(needed)} hours of {outlook.hours()}"</span>
    <span class="gauge" aria-hidden="true">
      <span class="met" style.width="{percent(min(needed, given), longest)}%"></span>
      <span class="lacking" style.width="{percent(max(needed - given, 0), longest)}%"></span>
      <span class="mark" style.left="{percent(given, longest)}%"></span>
    </span>
  </span>
}

view Verdict(outlook: Outlook) {
  overruns = outlook.figures.rounds
    .filter(round => round.is_overworked())
    .map(round => "{round.gardener.name} ({round.load.with_commas()})")

  if outlook.trouble() is some(trouble) {
    <strong class="trouble">"{about_diary.trouble_in_row(trouble)}. "</strong>
  }
  if not overruns.is_empty() {
    <span class="overruns">"{listed(overruns)} would overrun."</span>
  }
}
