// The young trees, and the marks that say who has them.
import ../crew { Badge }
import ../desk
import ../park { Habit, TreeId }
import ../spotlight
import ../wording
import ../wording/about_trees
import ./mark { Mark }

// Each crown is drawn round the point (0, -20), and its trunk stands on (0, 0).
table crown(habit: Habit) -> Str {
  :round     => "M-6-9a6 6 0 0 1-6-9a6 6 0 0 1 3-10a6 6 0 0 1 9-4a6 6 0 0 1 9 4a6 6 0 0 1 3 10a6 6 0 0 1-6 9a9 6 0 0 1-12 0z"
  :spreading => "M-9-10a6 6 0 0 1-6-10a6 6 0 0 1 7-8a9 8 0 0 1 16 0a6 6 0 0 1 7 8a6 6 0 0 1-6 10a7 5 0 0 1-9 0a7 5 0 0 1-9 0z"
  :upright   => "M0-8c-15 0-14-12-10-19q3-9 10-13q7 4 10 13c4 7 5 19-10 19z"
  :weeping   => "M-15-5c-2-17 3-28 15-28s17 11 15 28l-4-6l-2 5l-3-6l-3 3l-3-3l-3 3l-3-3l-3 6l-2-5z"
  :conical   => "M0-42l8 13h-3l7 10h-2l6 11h-32l6-11h-2l7-10h-3z"
}

pub view Sapling(tree: TreeId, on.choose, on.focus) {
  planted = park.trees[tree]
  care = desk.summer.rota.cares[tree]
  keeper = desk.summer.keeper(tree)
  label =
    "{park.tree_name(tree)}, {about_trees.keeping(desk.summer, tree, due: desk.due_home[tree])}"

  // A thirstier tree is drawn larger.
  scale = 0.84 + 0.045 * F64(planted.cans)

  <Mark
    id="tree-{tree + 1}"
    class="sapling"
    class.dimmed={spotlight.is_dimmed(tree)}
    class.uncovered={keeper is none}
    transform="translate({planted.place.x} {planted.place.y}) scale({scale})"
    aria-haspopup="menu"
    aria-label={label}
    data-tip="{label}: {about_trees.cans_times_paces(desk.summer, tree)}"
    on.focus={on.focus()}
    on.press={on.choose()}
  >
    // This makes the tree large enough for a finger.
    <circle class="reach" cy="-19" r="21" fill="transparent"/>
    if suggested_keeper(tree) is some(taker) {
      <SwapRing color={taker.color}/>
    }
    <path class="trunk" d="M0 0v-12M-6 0h12"/>
    <path class="crown" d={crown(planted.species.habit)} fill={keeper?.color else "#fbf5e3"}/>
    <text class="numeral" y="-15.5">"{tree + 1}"</text>
    if keeper is some(badge) {
      <text class="initial" x="8" y="3">
        {wording.initial(wording.name_of(desk.summer, badge))}
      </text>
    }
    if care.is_pinned and care.owner is some(owner) { <Pin color={owner.color}/> }
    if desk.summer.lender_shown(tree) is some(lender) { <LoanTag color={lender.color}/> }
  </Mark>
}

fn suggested_keeper(tree: TreeId) -> Badge? {
  desk.suggestions.flat_map(swap => swap.handovers()).first_where(it => it.tree == tree)?.taker
}

pub view SwapRing(color: Literal) { <circle class="suggested" cy="-19" r="25" stroke={color}/> }

pub view Pin(color: Literal) {
  <g class="pin"><path d="M7-27l8-11"/><circle cx="16" cy="-39" r="4.2" fill={color}/></g>
}

// A luggage label, in the color of the round that the tree will go home to.
pub view LoanTag(color: Literal) {
  <path class="loan-tag" d="M0-5l-7 2l-4-4h-12v10h12l4-6" fill={color}/>
}
