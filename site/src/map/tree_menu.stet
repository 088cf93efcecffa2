// The menu that opens at a tree, to pin it to whoever planted it.
import icons { Icon }
import widgets/dialog
import widgets/menus { ContextMenu, MenuItem, RadioItem }
import ../crew { Badge }
import ../desk
import ../panels/gardeners { Seal }
import ../park { TreeId }
import ../walks
import ../wording

pub view TreeMenu(tree: TreeId, on.close) {
  care = desk.summer.rota.cares[tree]

  <ContextMenu
    anchor={:element("#tree-{tree + 1}")}
    popup_label="Pin {park.tree_name(tree)}"
    on.close={on.close()}
  >
    <div class="particulars">
      <h3>{park.tree_name(tree)}</h3>
      <p><em>{wording.keeping(desk.summer, tree, due: desk.due_home[tree])}</em></p>
      <p>
        {wording.carry(desk.summer, tree)}
        if walks.nearest(tree, desk.summer.shut) is some(walk) { " from the {walk.tap.label}" }
      </p>
    </div>
    for round in desk.figures.rounds {
      <RadioItem
        checked={care.is_pinned and care.owner == round.badge}
        disabled={desk.is_ahead}
        on.click={pin(tree, round.badge)}
      >
        <Seal badge={round.badge}/>
        "Pin to {round.gardener.name}"
      </RadioItem>
    }
    if care.is_pinned {
      <MenuItem disabled={desk.is_ahead} on.click={desk.make(:unpin(tree))}>
        <Icon name={icons.pin_off}/>"Take out the pin"
      </MenuItem>
    }
  </ContextMenu>
}

// This is outside the view, since the menu closes while the question is still open.
action pin(tree: TreeId, planter: Badge) {
  skip if running

  (seen, summer) = (copy desk.season, copy desk.summer)
  if summer.rota.cares[tree].owner is some(owner)
      and owner != planter
      and crew.is_away(summer.rota.staff, owner) {
    absentee = wording.name_of(summer, owner)
    is_sure = await dialog.confirm(
      "Pin {park.tree_name(tree)} to {wording.name_of(summer, planter)}?",
      detail: "{absentee} is away, and this tree won’t come home to them.",
      accept: "Pin it anyway",
      is_destructive: true,
    )

    if not is_sure or not desk.check_is_current(seen) { return }
  }

  desk.make(:pin(tree, planter))
}
