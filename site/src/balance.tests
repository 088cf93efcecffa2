import ./crew { Badge, Gardener, Hours }
import ./park { Tap, tree_count }
import ./walks

fn staff_with(hours: [Hours]) -> Crew {
  var staff = Crew()
  for at, given in hours { staff[Badge.all[at]] = Gardener { name: "", hours: given } }
  staff
}

fn dealt(hours: [Hours], shut: [Tap] = []) -> Keepers {
  share_out(staff_with(hours), walks.labors(shut), List.filled(tree_count, none), tree_ids)
}

fn load_of(badge: Badge, keepers: Keepers, labors: [Int]) -> Int {
  tree_ids.filter(tree => keepers[tree] == badge).sum(tree => labors[tree])
}

// The farthest that anyone is from their share, in percent.
fn worst_gap(hours: [Hours], keepers: Keepers, labors: [Int]) -> Int {
  var worst = 0
  for at, given in hours {
    share = labors.sum() * given / hours.sum(it => Int(it))
    worst = max(worst, (load_of(Badge.all[at], keepers, labors) - share).abs() * 100 / share)
  }

  worst
}

fn trees_beside_their_own(keepers: Keepers) -> Int {
  tree_ids.count(tree => draft.neighbors[tree].any(other => keepers[other] == keepers[tree]))
}

const rosters: List<List<Hours>> = [
  [8, 6, 6, 5, 3],
  [5, 5],
  [5, 5, 5, 5, 5],
  [20, 6, 6, 5, 3],
  [40, 1],
  [12, 3, 7],
  [4, 4, 4, 4, 4, 4, 4, 4],
]

test "loads come within 5% of each share of the hours, and neighbors stay together" {
  hours = rosters[each(0..rosters.size)]
  keepers = dealt(hours)
  expect keepers.all(keeper => keeper is not none)
  expect worst_gap(hours, keepers, walks.labors([])) <= 5
  expect trees_beside_their_own(keepers) >= 44
}

test "the deal goes by the taps that are working" {
  shut = [Tap.all[each(0..Tap.all.size)]]
  expect worst_gap(rosters[0], dealt(rosters[0], shut: shut), walks.labors(shut)) <= 5
}

test "dealing a second time changes nothing" {
  hours = rosters[each(0..rosters.size)]
  keepers = dealt(hours)
  expect share_out(staff_with(hours), walks.labors([]), keepers, tree_ids) == keepers
}

test "trees that aren't free stay put, and count toward their keeper's load" {
  all_madder: Keepers = List.filled(tree_count, some(Badge.madder))
  keepers = share_out(staff_with([5, 5]), walks.labors([]), all_madder, tree_ids[40..])
  expect keepers[..40].all(keeper => keeper == Badge.madder)
  expect keepers[40..].all(keeper => keeper == Badge.indigo)
}

expect dealt([]).all(keeper => keeper is none)
