// What the pointer is resting on beside the map, so that the map can pick out its trees.
import ./crew { Badge }
import ./desk
import ./park { TreeId }
import ./swaps { Swap }

pub type Target = round(Badge) | swap(Swap)

var target: Target? = none

// A swap that's made goes without the pointer leaving it, so it mustn't stay lit.
live lit: List<TreeId> = match @target {
  some(:round(badge)) => park.tree_ids.filter(tree => {
    care = desk.summer.rota.cares[tree]
    care.owner == badge or care.borrower == badge
  })
  some(:swap(swap)) if desk.suggestions.has(swap) => swap.trees()
  else => []
}

// A finger can't rest on something without pressing it, so it lights nothing.
pub fn shine_on(chosen: Target, pointer: PointerEvent) {
  if not pointer.touch { @target = chosen }
}

pub fn turn_off() { @target = none }

pub fn is_dimmed(tree: TreeId) -> Bool { not @lit.is_empty() and not @lit.has(tree) }
