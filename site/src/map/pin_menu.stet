// The menu that opens at a tree, to pin it to whoever planted it.
import icons { Icon }
import widgets/menus { ContextMenu, MenuItem, RadioItem }
import ../desk
import ../panels/gardeners { Seal }
import ../park { TreeId }
import ../walks
import ../wording

pub view PinMenu(tree: TreeId, on.close) {
  care = desk.summer.rota.cares[tree]

  <ContextMenu
    anchor={:element("#tree-{tree + 1}")}
    popup_label="Pin {park.tree_name(tree)}"
    on.close={on.close()}
  >
    <div class="particulars">
      <h3>{park.tree_name(tree)}</h3>
      <p><em>{wording.keeping(desk.summer, tree)}</em></p>
      <p>
        {wording.carry(desk.summer, tree)}
        if walks.nearest(tree, desk.summer.shut) is some(walk) { " from the {walk.tap.label}" }
      </p>
    </div>
    for round in desk.figures.rounds {
      <RadioItem
        checked={care.is_pinned and care.owner == round.badge}
        on.click={desk.make(:pin(tree, round.badge))}
      >
        <Seal badge={round.badge}/>
        "Pin to {round.gardener.name}"
      </RadioItem>
    }
    if care.is_pinned {
      <MenuItem on.click={desk.make(:unpin(tree))}>
        <Icon name={icons.pin_off}/>"Take out the pin"
      </MenuItem>
    }
  </ContextMenu>
}
