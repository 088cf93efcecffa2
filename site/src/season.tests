import ./crew { Badge }
import ./example
import ./ledger { Ledger }
import ./park { TreeId, tree_ids }
import ./samples { away, booked, changed, june_7, moved_on, shut_off, with_steps }

fn loads(season: Season) -> List<Int> { Ledger(season.plan()).rounds.map(round => round.load) }

fn keepers(season: Season) -> List<Badge?> { tree_ids.map(tree => season.plan().keeper(tree)) }

fn on_loan(season: Season) -> List<(TreeId, Badge)> {
  tree_ids.filter_map(tree => season.plan().rota.cares[tree].borrower.map(it => (tree, it)))
}

const wren = Subject.gardener(:ochre)

test "a booking for later moves nothing until its week comes, and then ends by itself" {
  season = booked([away(:madder, 2, 3)])
  expect season.plan() == example.plan and moved_on(season, 1).plan() == example.plan
  expect loads(moved_on(season, 2)) == [0, 8872, 7801, 8042, 3762]
  expect moved_on(season, 3).plan() == moved_on(season, 2).plan()
  expect moved_on(season, 4).plan() == example.plan and moved_on(season, 4).diary.bookings == []
}

test "a booking that covers this week takes effect at once, and canceling ends it" {
  season = booked([away(:madder, 0, 1), away(:madder, 5, 5)])
  expect loads(season) == [0, 8872, 7801, 8042, 3762]
  expect with_steps(season, [:cancel(away(:madder, 0, 1))]) == booked([away(:madder, 5, 5)])
}

test "booked swaps are those that the page would offer" {
  expect loads(moved_on(booked([shut_off(:fountain, 1, 2)]), 1))[4] == 7635
  season = moved_on(booked([shut_off(:fountain, 1, 2, with_swaps: true)]), 1)
  expect on_loan(season) == [(19, :moss), (22, :madder), (24, :ochre)] and loads(season)[4] == 3690
}

test "swaps are made once, however the booking is changed or the weeks pass" {
  (plain, swapping) = (shut_off(:fountain, 0, 2), shut_off(:fountain, 0, 2, with_swaps: true))
  season = with_steps(booked([plain]), [:rebook(plain, swapping), :by_hand(:set_hours(:plum, 20))])
  expect on_loan(season).size == 3 and not swaps.suggest(season.plan()).is_empty()
  later = with_steps(season, [
    :rebook(swapping, plain),
    :rebook(swapping, swapping),
    :rebook(plain, swapping),
    :book(shut_off(:fountain, 3, 4, with_swaps: true)),
    :move_on,
    :move_on,
    :move_on,
  ])
  expect later.plan() == season.plan()
}

test "overlapping absences and a repair leave no trace" {
  season = booked([away(:indigo, 4, 5), away(:plum, 5, 6), shut_off(:fountain, 5, 5)])
  expect loads(moved_on(season, 5)) == [11_933, 0, 11_702, 11_668, 0]
  expect Ledger(moved_on(season, 6).plan()).rounds[1].trees == tree_ids[25..34]
  expect moved_on(season, 7).plan() == example.plan
}

test "one gardener returns before another leaves" {
  season = booked([away(:madder, 1, 1), away(:ochre, 2, 2)])
  expect loads(moved_on(season, 2)) == [7923, 8924, 0, 7772, 3858]
}

test "a tree that's lent for a tap stays out while its owner is away" {
  season = booked([shut_off(:fountain, 1, 2, with_swaps: true), away(:plum, 2, 3)])
  expect [0, 1, 2, 3, 4].map(it => keepers(moved_on(season, it))[24] == Badge.ochre)
    == [false, true, true, true, false]
  expect loads(moved_on(season, 3)) == [7055, 7501, 7072, 6849, 0]
}

test "switching back ends the running booking, and leaves later ones" {
  season = moved_on(booked([away(:madder, 1, 1), away(:madder, 2, 2), away(:madder, 8, 8)]), 1)
  back = with_steps(season, [:by_hand(:set_away(:madder, false))])
  expect back.diary.bookings == [away(:madder, 8, 8)]
  expect back.plan() == example.plan and moved_on(back, 1).plan() == example.plan
}

test "what's started by hand is ended by no other booking, whether that runs out or is canceled" {
  first = each(0, 1)
  season =
    with_steps(example.season, [:by_hand(:set_away(:ochre, true)), :book(away(:ochre, first, 2))])
  expect moved_on(season, 5).plan() == season.plan()
  expect with_steps(season, [:move_on, :cancel(away(:ochre, first, 2))]).is_open_ended(wren)
}

test "given a last week, it ends then" {
  season =
    with_steps(example.season, [:by_hand(:set_away(:ochre, true)), :settle(away(:ochre, 0, 2))])
  expect is_out(moved_on(season, 2).plan(), wren) and moved_on(season, 3).plan() == example.plan
}

test "changing a running booking moves no tree, unless it no longer covers this week" {
  season = moved_on(booked([away(:madder, 0, 3), away(:ochre, 1, 3)]), 1)
  longer = with_steps(season, [:rebook(away(:madder, 0, 3), away(:madder, 0, 9))])
  expect longer.plan() == season.plan() and longer.diary.bookings.has(away(:madder, 0, 9))
  put_off = with_steps(season, [:rebook(away(:ochre, 1, 3), away(:ochre, 2, 3))])
  expect not is_out(put_off.plan(), wren)
}

test "a newcomer doesn't inherit the bookings of whoever had their color" {
  season = booked([away(:plum, each(0, 1), 1), away(:plum, 5, 6), away(:moss, 1, 1)])
  restaffed = with_steps(season, [:by_hand(:dismiss(:plum)), :by_hand(:hire("Ada", 3))])
  expect restaffed.diary.bookings == [away(:moss, 1, 1)]
}

test "a booking that's refused, or is for a stranger, changes nothing" {
  refused = each(away(:madder, 3, 2), away(:madder, -1, 2), away(:madder, 2, 20), away(:teal, 1, 1))
  expect booked([refused]) == example.season
}

test "another Monday can be set only while nothing is booked, and moves no tree" {
  season = with_steps(example.season, [:by_hand(:set_away(:madder, true)), :set_week(june_7 - 5)])
  expect season.week() == june_7 - 5 and loads(season) == [0, 8872, 7801, 8042, 3762]
  expect with_steps(booked([away(:madder, 1, 1)]), [:set_week(june_7 - 5)]).week() == june_7
}

test "a plan that was saved before there was a diary opens in the week of 7 June, and stays" {
  summer = changed(example.plan, [:set_away(:madder, true), :set_tap(:fountain, true)])
  season = json.decode<Season>(json.encode(summer))
  expect season.week() == june_7 and season.plan() == summer
  expect moved_on(season, 20).plan() == summer
}

const first_save: Str = embed "first_save.json"

test "so does one that the first version saved, and a damaged one is still refused" {
  expect json.decode_saved<Season>(first_save) == Season(json.decode<Plan>(first_save))
  expect json.try_decode<Season>(first_save.replace(`"is_away":true`, `"is_away":false`)) is none
}

test "a save is refused if its diary doesn't fit its plan" {
  season = booked([away(:madder, 0, 1), away(:moss, 3, 4)])
  saved = json.encode(season)
  expect json.try_decode<Season>(saved) == season
  (sound, damaged) = each(
    (`"gardener":"moss"`, `"gardener":"teal"`),
    (`"first":3000`, `"first":2997`),
    (`"due_back":[{"gardener":"madder"}]`, `"due_back":[{"gardener":"moss"}]`),
  )
  expect json.try_decode<Season>(saved.replace(sound, damaged)) is none
}
