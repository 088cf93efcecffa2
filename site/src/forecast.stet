// The weeks to come, found by moving a copy of the season on. So a week can't arrive any other way.
import ./crew
import ./ledger { Ledger }
import ./park { TreeId }
import ./season { Season }
import ./walks
import ./weeks { Week, weeks_shown }

// One week, as it will be if she changes nothing meanwhile.
pub data Outlook { season: Season, figures: Ledger }

pub fn Outlook.new(season: Season) -> Outlook { Outlook { season, figures: Ledger(season.plan()) } }

// This week comes first. There's one more than the diary shows, in which the last bookings end.
pub type Forecast { pub readonly weeks: List<Outlook> } where weeks.size == weeks_shown + 1

pub fn Forecast.new(now: Season) -> Forecast {
  // Each week is what moving on from the one before will give.
  claim result.weeks[0].season == now
  claim every at in 0..weeks_shown {
    result.weeks[at + 1].season == result.weeks[at].season.moved_on()
  }

  var ahead: List<Outlook> = [Outlook(now)]
  for at in 0..weeks_shown { ahead.push(ahead[at].next()) }
  Forecast { weeks: ahead }
}

fn Outlook.next(self) -> Outlook {
  season = @season.moved_on()

  // Most weeks are like the one before.
  if season.plan() == @season.plan() { Outlook { ..self, season } } else { Outlook(season) }
}

pub fn Forecast.shown(self) -> [Outlook] { @weeks[..weeks_shown] }

pub fn Forecast.is_of(self, now: Season) -> Bool { @weeks[0].season == now }

pub fn Outlook.week(self) -> Week { @season.week() }

// What the whole park needs, whether or not anyone is here to do it.
pub fn Outlook.quarter_hours(self) -> Int {
  ledger.quarter_hours(walks.labors(@season.plan().shut).sum())
}

// The hours of those who are here.
pub fn Outlook.hours(self) -> Int { crew.total_hours(@season.plan().rota.staff) }

pub type Trouble = uncovered(trees: Int) | short_handed(quarter_hours: Int)

pub fn Outlook.trouble(self) -> Trouble? {
  if not @figures.uncovered.is_empty() { return :uncovered(@figures.uncovered.size) }
  lack = @quarter_hours() - 4 * @hours()
  if lack > 0 { :short_handed(lack) } else { none }
}

pub fn Forecast.next_trouble(self, after: Week) -> Outlook? {
  @shown().first_where(it => it.week() > after and it.trouble() is not none)
}

// A loan ends on its date even if every tap is shut that week, so this goes by the holder.
fn Outlook.is_home(self, tree: TreeId) -> Bool {
  rota = @season.plan().rota
  rota.holder(tree) is not none and not rota.cares[tree].is_on_loan()
}

// For a tree that's on loan in this week, the first week in which its owner has it again. There's
// none if it waits for something that she started by hand.
pub fn Forecast.due_home(self, tree: TreeId, shown: Outlook) -> Week? {
  if not shown.season.plan().rota.cares[tree].is_on_loan() { return none }
  @weeks.first_where(it => it.week() > shown.week() and it.is_home(tree))?.week()
}
