// The week that's open on her desk, which is this one or one to come, and what follows from it.
import ./forecast { Outlook }
import ./foresight
import ./park
import ./saving
import ./swaps { Swap }
import ./walks
import ./weeks { Week }

// The week to come that she has opened. It's never saved.
var opened: Week? = none

// Any week that isn't to come stands for this one.
pub fn open(week: Week) {
  @opened = if saving.season.diary.is_to_come(week) { week } else { none }
}

// Another tab may move on to the week that's open here.
task close_if_reached {
  restart on saving.season

  if @opened is some(week) { open(week) }
}

live week_to_come: Outlook? = match (@opened, foresight.foretold) {
  (some(week), some(ahead)) if saving.season.diary.is_to_come(week) =>
    ahead.shown().first_where(it => it.week() == week)
  else => none
}

pub live is_ahead = @week_to_come is not none

pub live outlook = @week_to_come else Outlook(saving.season)
pub live summer = @outlook.season.plan()
pub live figures = @outlook.figures
pub live labors = walks.labors(@summer.shut)
pub live suggestions: List<Swap> = if @is_ahead { [] } else { swaps.suggest(@summer) }

// The Monday on which each loan is due home. A week to come is all from one forecast, but this week
// may be newer than that, and then gives no dates.
pub live due_home: List<Week?> = park.tree_ids.map(tree => {
  if foresight.is_catching_up and not @is_ahead { return none }
  (try foresight.foretold).due_home(tree, @outlook)
})
