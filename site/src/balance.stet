// The search for a good division. It only proposes one, and the rota decides what's allowed.
import random
import ./crew { Crew }
import ./draft { Draft, full_strictness }
import ./geometry
import ./park { TreeId, tree_ids, trees }
import ./rota { Keepers }

const fresh_starts = 24

// Of two divisions that are about as good, the one that moves fewer trees wins.
const cost_of_moving_a_tree = 0.25

// Anything smaller is an error of rounding, and chasing it might never end.
const least_gain = 0.000_001

// Shares the `free` trees among the gardeners who are here. Every other tree stays where `keepers`
// has it, and counts toward its keeper's load. The same question always gets the same answer.
pub fn share_out(staff: Crew, labors: [Int], keepers: Keepers, free: [TreeId]) -> Keepers {
  counted = tree_ids.filter(tree => free.has(tree) or keepers[tree] is not none)
  var fixed = Draft(staff, labors, counted.sum(tree => labors[tree]))
  if fixed.team.is_empty() or free.is_empty() { return keepers }
  for tree in counted {
    if not free.has(tree) { fixed.give(tree, keepers[tree]) }
  }

  var rng = random.new(1)
  fresh = List.filled_by(fresh_starts, _ => relaxed(sliced(fixed, free, edit rng), free))

  var best = copy fixed
  for tree in free { best.give(tree, crew.someone_here(staff, keepers[tree])) }
  improve(edit best, free)

  // Going on until nothing is worth the upheaval means that a second deal changes nothing.
  loop {
    rivals = copy fresh + [relaxed(copy best, free)]
    rival = rivals.min_by(it => cost_from(best, it)) else panic("there's always a rival")
    if cost_from(best, rival) > best.cost() - least_gain { return best.keepers }
    best = rival
  }
}

fn cost_from(present: Draft, rival: Draft) -> F64 {
  moved = tree_ids.count(tree => present.keepers[tree] != rival.keepers[tree])
  rival.cost() + cost_of_moving_a_tree * F64(moved)
}

// The trees stand in a ring round the mere, so a good start is to slice the park like a pie.
fn sliced(take pie: Draft, free: [TreeId], edit rng: random.Rng) -> Draft {
  ring = free.sorted_by(bearing)
  var queue = copy pie.team
  rng.shuffle(edit queue)
  first_cut = rng.below(ring.size)
  for step in 0..ring.size {
    taker = queue.first_where(badge => pie.room(badge) > 0.0) else queue[0]
    pie.give(ring[(first_cut + step) % ring.size], taker)
  }

  pie
}

// The direction from the mere, in thousandths of a radian.
fn bearing(tree: TreeId) -> Int {
  (place, middle) = (trees[tree].place, park.mere_middle)
  geometry.rounded(1000.0 * F64(place.y - middle.y).atan2(F64(place.x - middle.x)))
}

// While fairness counts for little, rounds are free to gather. Then it's tightened by stages.
fn relaxed(take trial: Draft, free: [TreeId]) -> Draft {
  for part in [0.005, 0.02, 0.1] {
    trial.strictness = part * full_strictness
    while move_trees(edit trial, free) {}
  }

  trial.strictness = full_strictness
  improve(edit trial, free)
  trial
}

fn improve(edit trial: Draft, free: [TreeId]) {
  while move_trees(edit trial, free) or exchange_trees(edit trial, free) {}
}

// Tries each tree with each gardener, keeps what helps, and says whether anything did.
fn move_trees(edit trial: Draft, free: [TreeId]) -> Bool {
  var has_helped = false
  for tree in free {
    for taker in copy trial.team {
      giver = trial.keepers[tree]
      if giver == taker { continue }
      if trial.give(tree, taker) < -least_gain {
        has_helped = true
      } else {
        trial.give(tree, giver)
      }
    }
  }

  has_helped
}

fn exchange_trees(edit trial: Draft, free: [TreeId]) -> Bool {
  var has_helped = false
  for at, one in free {
    for other in free[..at] {
      if trial.keepers[one] == trial.keepers[other] { continue }
      if trial.exchange(one, other) < -least_gain {
        has_helped = true
      } else {
        trial.exchange(one, other)
      }
    }
  }

  has_helped
}
