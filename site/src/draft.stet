// A trial division of the trees, which knows what it costs. The cost has three parts: loads that
// are out of proportion to hours, neighbors that have different keepers, and rounds that straggle.
import ./crew { Badge, Crew }
import ./park { TreeId, tree_count, trees }
import ./rota { Keepers }

// Parting two neighbors costs 1. So does a typical round being about 4% from its fair share.
pub const full_strictness = 600.0

// So does a tree that's this many paces from the middle of its round.
const straggle = 170.0

// Beyond this part of a share, being over or under it is costly enough to part any neighbors.
const slack = 0.04

const neighborly_paces = 90.0

pub const neighbors = List.filled_by(tree_count, tree => {
  park.tree_ids.filter(other => {
    other != tree and trees[tree].place.distance_to(trees[other].place) <= neighborly_paces
  })
})

// Running totals for one round, from which its cost follows without a look at its trees.
data Tally {
  share: F64,
  load: F64 = 0.0,
  count: F64 = 0.0,
  sum_x: F64 = 0.0,
  sum_y: F64 = 0.0,
  sum_squares: F64 = 0.0,
}

// `sign` is 1 to add the tree, and -1 to take it away.
fn Tally.count_in(edit self, tree: TreeId, labor: Int, sign: F64) {
  x = F64(trees[tree].place.x)
  y = F64(trees[tree].place.y)
  @load += sign * F64(labor)
  @count += sign
  @sum_x += sign * x
  @sum_y += sign * y
  @sum_squares += sign * (x * x + y * y)
}

// Dividing by the share spreads any surplus or shortfall in proportion to hours.
fn Tally.unfairness(self) -> F64 {
  if @share == 0.0 { 0.0 } else { (@load - @share) * (@load - @share) / @share }
}

fn Tally.beyond_slack(self) -> F64 { max(0.0, (@load - @share).abs() - slack * @share) }

// The sum of each tree's squared distance from the middle of the round.
fn Tally.spread(self) -> F64 {
  if @count == 0.0 { 0.0 } else { @sum_squares - (@sum_x * @sum_x + @sum_y * @sum_y) / @count }
}

pub type Draft {
  pub readonly keepers: Keepers,
  // The gardeners who are here to take trees.
  pub readonly team: List<Badge>,
  // How much unfairness counts for.
  pub strictness: F64 = full_strictness,
  pub readonly labors: List<Int>,
  tallies: List<Tally>,
  typical_share: F64,
}

// A draft in which nobody has a tree yet. The team's fair shares add up to `total`.
pub fn Draft.new(staff: Crew, labors: [Int], total: Int) -> Draft {
  team = Badge.all.filter(badge => crew.is_here(staff, badge))
  Draft {
    keepers: List.filled(tree_count, none),
    team,
    labors,
    tallies: Badge.all.map(badge => Tally { share: crew.fair_share(staff, badge, total) }),
    typical_share: F64(max(total, 1)) / F64(max(team.size, 1)),
  }
}

// How much more this gardener would have to carry to reach their share.
pub fn Draft.room(self, badge: Badge) -> F64 {
  @tallies[Int(badge)].share - @tallies[Int(badge)].load
}

pub fn Draft.unfairness(self) -> F64 { @tallies.sum(tally => tally.unfairness()) }

pub fn Draft.cost(self) -> F64 {
  parted_pairs = park.tree_ids.sum(tree => @parted_neighbors(tree)) / 2
  @team.sum(badge => @round_cost(badge)) + F64(parted_pairs)
}

fn Draft.round_cost(self, badge: Badge) -> F64 {
  tally = @tallies[Int(badge)]
  imbalance = tally.unfairness() + 2.0 * tally.beyond_slack()
  @strictness * imbalance / @typical_share + tally.spread() / (straggle * straggle)
}

fn Draft.parted_neighbors(self, tree: TreeId) -> Int {
  neighbors[tree].count(other => @keepers[other] != @keepers[tree])
}

// Gives the tree to `keeper`, and returns how much that added to the cost.
pub fn Draft.give(edit self, tree: TreeId, keeper: Badge?) -> ignorable F64 {
  var added = -F64(@parted_neighbors(tree))
  if @keepers[tree] is some(giver) { added += @recount(giver, tree, -1.0) }
  @keepers[tree] = keeper
  if keeper is some(taker) { added += @recount(taker, tree, 1.0) }
  added + F64(@parted_neighbors(tree))
}

// Has two trees change keepers, and returns how much that added to the cost.
pub fn Draft.exchange(edit self, one: TreeId, other: TreeId) -> ignorable F64 {
  (first, second) = (@keepers[one], @keepers[other])
  added = @give(one, second)
  added + @give(other, first)
}

fn Draft.recount(edit self, badge: Badge, tree: TreeId, sign: F64) -> F64 {
  before = @round_cost(badge)
  @tallies[Int(badge)].count_in(tree, @labors[tree], sign)
  @round_cost(badge) - before
}

test "the costs of the steps add up to the cost of the whole" (
  staff: Crew,
  steps: List<(TreeId, Badge)>,
) {
  labors = List.filled_by(tree_count, tree => 100 + 7 * tree)
  var draft = Draft(staff, labors, labors.sum())
  var cost = draft.cost()
  for (tree, wish) in steps { cost += draft.give(tree, crew.someone_here(staff, wish)) }
  expect (cost - draft.cost()).abs() < 0.000_001
}
