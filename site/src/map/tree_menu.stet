// The menu that opens at a tree, to give it to another gardener, or pin it to whoever planted it.
import icons { Icon }
import widgets/menus { ContextMenu, MenuItem, RadioItem }
import ../crew { Badge }
import ../desk
import ../edits
import ../panels/gardeners { Seal }
import ../park { TreeId }
import ../walks
import ../wording
import ../wording/about_trees

pub view TreeMenu(tree: TreeId, on.close) {
  terms = if desk.is_ahead { none } else { about_trees.gift_terms(desk.summer, tree) }

  // The Space that opened the menu may still be down. Its repeats would press an entry, or scroll
  // the page if there's none to press.
  <div on.keydown={if event.repeat and event.key == " " { event.prevent_default() }}>
    <ContextMenu
      anchor={:element("#tree-{tree + 1}")}
      popup_label="Give or pin {park.tree_name(tree)}"
      on.close={on.close()}
    >
      <div class="particulars">
        <h3>{park.tree_name(tree)}</h3>
        <p><em>{about_trees.keeping(desk.summer, tree, due: desk.due_home[tree])}</em></p>
        <p>
          {about_trees.cans_times_paces(desk.summer, tree)}
          if walks.nearest(tree, desk.summer.shut) is some(walk) { " from the {walk.tap.label}" }
        </p>
        <p id="gift-terms">{terms else ""}</p>
      </div>
      <div class="choices"><Gifts tree={tree}/><Pins tree={tree}/></div>
    </ContextMenu>
  </div>
}

// Those who aren't offered the tree keep their line, so that each name is level with its pin. A
// tree can be given with every tap shut, so this goes by its holder.
view Gifts(tree: TreeId) {
  can_give = desk.summer.rota.cares[tree].can_change_hands() and not desk.is_ahead

  <div class="gifts" role="group" aria-labelledby="who-waters" aria-describedby="gift-terms">
    <h4 id="who-waters">"Who waters it"</h4>
    for round in desk.figures.rounds {
      name = round.gardener.name
      if round.gardener.is_away {
        <p class="passed-over">"{name} isn’t here"</p>
      } else if desk.summer.rota.holder(tree) == round.badge {
        <p class="passed-over">"{name} has it now"</p>
      } else {
        <MenuItem
          id="give-{round.badge.name}"
          disabled={not can_give}
          on.click={edits.make(:give(tree, round.badge))}
          on.keydown.right.prevent={Window.focus("pin-{round.badge.name}")}
        >
          <Seal badge={round.badge}/>
          <span class="entry">"Give to {name}"</span>
        </MenuItem>
      }
    }
  </div>
}

view Pins(tree: TreeId) {
  care = desk.summer.rota.cares[tree]

  <div class="pins" role="group" aria-labelledby="who-planted">
    <h4 id="who-planted">"Who planted it"</h4>
    for round in desk.figures.rounds {
      <RadioItem
        id="pin-{round.badge.name}"
        checked={care.is_pinned and care.owner == round.badge}
        disabled={desk.is_ahead}
        on.click={pin(tree, round.badge)}
        on.keydown.left.prevent={Window.focus("give-{round.badge.name}")}
      >
        <span class="tack" style.color={round.badge.color}><Icon name={icons.pin}/></span>
        <span class="entry">"Pin to {round.gardener.name}"</span>
      </RadioItem>
    }
    if care.is_pinned {
      <MenuItem disabled={desk.is_ahead} on.click={edits.make(:unpin(tree))}>
        <Icon name={icons.pin_off}/><span class="entry">"Take out the pin"</span>
      </MenuItem>
    }
  </div>
}

// This is outside the view, since the menu closes while the question is still open.
action pin(tree: TreeId, planter: Badge) {
  skip if running

  summer = copy desk.summer
  if summer.rota.cares[tree].owner is some(owner)
      and owner != planter
      and crew.is_away(summer.rota.staff, owner) {
    absentee = wording.name_of(summer, owner)
    is_sure = await edits.confirm(
      "Pin {park.tree_name(tree)} to {wording.name_of(summer, planter)}?",
      "{absentee} is away, and this tree won’t come home to them.",
      "Pin it anyway",
    )

    if not is_sure { return }
  }

  edits.make(:pin(tree, planter))
}
