// A table of every tree, to sort by labor or search by keeper.
import fields
import extra/data_table { DataTable, column }
import widgets/dialog { Dialog }
import ../desk
import ../park { TreeId }
import ../walks
import ../wording

data Entry {
  number: Int,
  species: Text,
  grove: Text,
  tap: Text?,
  cans: Int,
  paces: Int?,
  labor: Int,
  keeper: Text,
  lender: Text?,
}

pub Entry is fields.Fields

fn entry_for(tree: TreeId) -> Entry {
  planted = park.trees[tree]
  walk = walks.nearest(tree, desk.summer.shut)
  (keeper, lender) = (desk.summer.keeper(tree), desk.summer.lender_shown(tree))
  Entry {
    number: tree + 1,
    species: planted.species.label,
    grove: planted.grove.label,
    tap: walk.map(it => Text(it.tap.label)),
    cans: planted.cans,
    paces: walk?.paces,
    labor: desk.labors[tree],
    keeper: keeper.map(badge => wording.name_of(desk.summer, badge)) else "Uncovered",
    lender: lender.map(badge => wording.name_of(desk.summer, badge)),
  }
}

pub view TreeIndex(on.close) {
  live entries = park.tree_ids.map(tree => entry_for(tree))
  live columns = [
    column("number", "No."),
    column("species", "Tree"),
    column("grove", "Grove", filter: true),
    column("tap", "Tap", filter: true),
    column("cans", "Cans"),
    column("paces", "Paces"),
    column("labor", "Can-paces"),
    column("keeper", "Keeper", filter: true),
    column("lender", "Lent by", filter: true),
  ]
  live table = data_table.table(@entries, entry => "{entry.number}", @columns)

  <Dialog class="tree-index" aria-label="Index of trees" on.close={on.close()}>
    <header>
      <h2>"Index of Trees"</h2>
      <button on.click={on.close()}>"Close"</button>
    </header>
    <DataTable table={@table} label="Trees">
      view cell(entry, field) {
        if field == "labor" {
          {entry.labor.with_commas()}
        } else {
          {@table.cell_text(entry, field)}
        }
      }
    </DataTable>
  </Dialog>
}
