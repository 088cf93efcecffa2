import ./crew { Badge }
import ./samples { away, booked, every_tap_shut_in, everyone_away_in, june_7, shut_off }

fn overrunning(outlook: Outlook) -> List<(Badge, Int)> {
  outlook.figures.rounds.filter(it => it.is_overworked()).map(it => (it.badge, it.load))
}

test "a holiday lowers the hours of just its weeks" {
  weeks =
    Forecast(booked([away(:madder, 2, 3)])).shown().map(it => (it.quarter_hours(), it.hours()))
  expect weeks == List.filled_by(20, at => (76, if at is 2..=3 { 22 } else { 28 }))
}

test "someone can overrun in a week that isn't short-handed, unless swaps are booked" {
  outlook = Forecast(booked([shut_off(:fountain, 1, 2)])).weeks[each(1, 2)]
  expect outlook.quarter_hours() == 94 and outlook.trouble() is none
  expect overrunning(outlook) == [(:plum, 7635)]
  swapped = Forecast(booked([shut_off(:fountain, 1, 2, with_swaps: true)]))
  expect swapped.shown().all(it => overrunning(it).is_empty())
}

test "the week in which two holidays and a repair meet is short-handed" {
  ahead = Forecast(booked([away(:indigo, 4, 5), away(:plum, 5, 6), shut_off(:fountain, 5, 5)]))
  expect ahead.shown().filter_map(it => it.trouble()) == [:short_handed(22)]
  expect ahead.next_trouble(june_7)?.week() == june_7 + 5
  expect ahead.next_trouble(june_7 + 5) is none
  expect overrunning(ahead.weeks[5]) == [(:madder, 11_933), (:ochre, 11_702), (:moss, 11_668)]
}

test "a week that has just the hours that it needs isn't short-handed" {
  var season = booked([away(:madder, 1, 1), away(:plum, 1, 1)])
  expect Forecast(season).weeks[1].hours() == 19 and Forecast(season).next_trouble(june_7) is none
  season.apply(:by_hand(:set_hours(:indigo, 6)))
  expect Forecast(season).weeks[1].trouble() == Trouble.short_handed(4)
}

test "a week with no water or nobody here has uncovered trees, and leaves no trace" {
  ahead = Forecast(booked(each(every_tap_shut_in(2), everyone_away_in(2))))
  expect ahead.weeks[2].trouble() == Trouble.uncovered(50)
  expect ahead.weeks[3].season.plan() == ahead.weeks[1].season.plan()
}
