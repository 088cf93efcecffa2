// The gardeners go by their leaves, and the head gardener by the map. These tests read all of both,
// and expect them to agree with each other and with the plan.
import test_tabs { BrowserTab, css }
import ./crew { Badge }
import ./pages { can_paces_in, loads_shown, open_season, open_with, turn }
import ./park { Tap, TreeId, tree_ids, tree_name }
import ./plan { Change, Handover, Plan }
import ./samples {
  ada_and_ben, away, booked, drawn_plan, drawn_plan_with_swaps, every_tap_shut, every_tap_shut_in,
  moved_on, shut_off,
}
import ./walks
import ./weeks

with test_tabs

// A line of a leaf, such as "Apple 1 for Ada 4 cans × 159 paces 636", and the heading over it.
data Entry { leaf: Badge, heading: Text, text: Text }

fn Entry.is_about(self, tree: TreeId) -> Bool { @text.starts_with("{tree_name(tree)} ") }

// The other entries only tell an owner what has become of a tree.
fn Entry.is_errand(self) -> Bool { @heading != "In the meantime" }

fn read_leaves(tab: BrowserTab) -> List<Entry> {
  var entries = List<Entry>()
  for leaf in Badge.all {
    headings = tab.texts(css("#leaf-{leaf.name} h4"))
    var heading = ""
    for text in tab.texts(css("#leaf-{leaf.name} h4, #leaf-{leaf.name} li")) {
      if headings.has(text) { heading = text } else { entries.push(Entry { leaf, heading, text }) }
    }
  }

  entries
}

// This is worked out afresh, and doesn't ask the functions that the page asks.
fn waterer(summer: Plan, tree: TreeId) -> Badge? {
  care = summer.rota.cares[tree]
  owner = try summer.rota.staff.get(try care.owner)
  if Tap.all.all(tap => summer.shut.has(tap)) { return none }
  if owner.is_away or not care.lent_for.is_empty() { care.borrower } else { care.owner }
}

fn name(summer: Plan, badge: Badge) -> Text {
  summer.rota.staff.get(badge)?.name else panic("not on the staff")
}

// All that the leaves should say of a tree, with the errand first.
fn entries_for(summer: Plan, tree: TreeId) -> List<Entry> {
  owner = summer.rota.cares[tree].owner else return []
  notice = Entry { leaf: owner, heading: "In the meantime", text: "{tree_name(tree)} uncovered" }
  keeper = waterer(summer, tree) else return [notice]
  walk = walks.nearest(tree, summer.shut) else panic("no water")
  cans = park.trees[tree].cans
  sum = "{cans} cans × {walk.paces} paces {(cans * walk.paces).with_commas()}"
  errand = Entry {
    leaf: keeper,
    heading: "From the {walk.tap.label}",
    text: "{tree_name(tree)} {sum}",
  }

  if keeper == owner { return [errand] }
  [
    Entry { ..errand, text: "{tree_name(tree)} for {name(summer, owner)} {sum}" },
    Entry { ..notice, text: "{tree_name(tree)} lent to {name(summer, keeper)}" },
  ]
}

fn expect_each_tree_once(tab: BrowserTab, summer: Plan, entries: [Entry]) {
  uncovered = tab.texts(css(".uncovered-trees p"))
    .flat_map(it => it.split_text(", ").list().map(name => Text(name)))
  expect entries.count(it => it.is_errand()) + uncovered.size == 50
  for tree in tree_ids {
    mentions = entries.filter(it => it.is_about(tree)).sorted_by(it => not it.is_errand())
    expect mentions.count(it => it.is_errand()) + uncovered.count(it => it == tree_name(tree)) == 1
    expect mentions == entries_for(summer, tree)
  }
}

// The trees whose drawings on the map match this selector.
fn saplings(tab: BrowserTab, selector: Str) -> List<TreeId> {
  numerals = tab.texts(css(".sapling{selector} .numeral"))
  numerals.map(numeral => TreeId((numeral.to_int() else panic("not a number")) - 1))
}

fn expect_map_to_agree(tab: BrowserTab, summer: Plan, entries: [Entry]) {
  cares = summer.rota.cares
  keepers =
    tree_ids.map(tree => entries.first_where(it => it.is_errand() and it.is_about(tree))?.leaf)
  expect saplings(tab, "") == tree_ids
  expect saplings(tab, ".uncovered") == tree_ids.filter(tree => keepers[tree] is none)
  expect tab.texts(css(".sapling .initial"))
    == keepers.filter_map(keeper => keeper.map(it => Text(name(summer, it)[..1])))

  for badge in Badge.all {
    kept = tree_ids.filter(tree => keepers[tree] == badge)
    owned = tree_ids.filter(tree => cares[tree].owner == badge)
    lent = owned.filter(tree => keepers[tree] is some(keeper) and keeper != badge)
    fill = "[fill='{badge.color}']"
    expect saplings(tab, ":has(.crown{fill})") == kept
    expect saplings(tab, ":has(.loan-tag{fill})") == lent
    expect saplings(tab, ":has(.pin {fill})") == owned.filter(tree => cares[tree].is_pinned)
    expect tab.count(css(".endpaper .walk[stroke='{badge.color}']")) == kept.size
  }
}

fn expect_leaf_to_add_up(tab: BrowserTab, summer: Plan, leaf: Badge) {
  trees = tree_ids.filter(tree => waterer(summer, tree) == leaf)
  total = tab.texts(css("#leaf-{leaf.name} .total"))
  expect tab.has_text(css("#leaf-{leaf.name} h3"), name(summer, leaf))
  if trees.is_empty() {
    expect total.is_empty()
    return
  }

  labors = walks.labors(summer.shut)
  (cans, load) = (trees.sum(tree => park.trees[tree].cans), trees.sum(tree => labors[tree]))
  expect total
    == ["{trees.size.with_noun("tree", "trees")}, {cans} cans {load.with_commas()} can-paces"]
  expect tab.texts(css("#leaf-{leaf.name} .stop text")) == trees.map(tree => "{tree + 1}")
  expect tab.texts(css("#leaf-{leaf.name} .tap-name")).map(label => "From the {label}")
    == tab.texts(css("#leaf-{leaf.name} h4")).filter(heading => heading != "In the meantime")
}

fn expect_loans_to_be_counted(tab: BrowserTab) {
  counts =
    tab.texts(css(".loans")).flat_map(line => line.words().list().filter_map(word => word.to_int()))
  expect counts.sum() == tab.count(css(".sapling .loan-tag"))
}

// What the list of gardeners says that each one carries, by name.
fn read_loads(tab: BrowserTab) -> Map<Text, Int> {
  var loads = Map<Text, Int>()
  figures = loads_shown(tab)
  for at, who in tab.texts(css(".gardeners li:not(.away) .name")) { loads[who] = figures[at] }
  loads
}

// This turns every tap on, and expects the page to have foretold just what that does to each load.
fn expect_burdens_to_come_true(tab: BrowserTab, summer: Plan) {
  (lines, heading) = (tab.texts(css(".burdens li")), tab.texts(css(".shut-taps")))
  if summer.shut.is_empty() or waterer(summer, 0) is none {
    expect lines.is_empty() and heading.is_empty()
    return
  }

  now = read_loads(tab)
  for tap in summer.shut { turn(tab, tap) }
  usual = read_loads(tab)

  var stated = Map<Text, Int>()
  for line in lines {
    stated[line.cut_text("’s burden").0] = can_paces_in(line)
      * if line.contains("falls") { -1 } else { 1 }
  }

  expect lines.size == now.count((who, load) => load != usual[who])
  for who, load in now { expect (stated.get(who) else 0) == load - usual[who] }

  // The ratios are compared by multiplying across, so that a usual load of nothing comes first.
  order = stated.keys()
  for at in 1..order.size {
    expect now[order[at - 1]] * usual[order[at]] >= now[order[at]] * usual[order[at - 1]]
  }

  extra = walks.labors(summer.shut).sum() - 28_477
  expect stated.values().sum() == extra
  expect heading[0].ends_with("there is {(F64(extra) / 284.77).to_fixed(0)}% more to carry.")
}

fn expect_agreement(summer: Plan) {
  tab = open_with(summer)
  entries = read_leaves(tab)
  expect_each_tree_once(tab, summer, entries)
  expect_map_to_agree(tab, summer, entries)
  for leaf, _ in summer.rota.staff { expect_leaf_to_add_up(tab, summer, leaf) }
  expect_loans_to_be_counted(tab)
  expect_burdens_to_come_true(tab, summer)
}

test "each tree is to be watered once or is uncovered, and the map agrees" {
  set_time_limit(120s)
  expect_agreement(drawn_plan(u32(each(0..40))))
}

test "the same holds when trees are lent for a tap" {
  set_time_limit(120s)
  expect_agreement(drawn_plan_with_swaps(u32(each(0..15))))
}

const orchard_to_ben = Change.swap(tree_ids[..7].map(tree => Handover { tree, taker: :indigo }))

const odd_summers: List<List<Change>> = [
  // A pinned tree is on loan, with one tap left, and then with none.
  every_tap_shut[1..] + [Change.pin(0, :madder), :set_away(:madder, true)],
  every_tap_shut + [Change.pin(0, :madder), :set_away(:madder, true)],
  // A whole round is lent for a tap, with water and then with none.
  [:set_tap(:orchard, true), orchard_to_ben],
  [Change.set_tap(:orchard, true), orchard_to_ben] + every_tap_shut,
  // A newcomer has nothing but loans, some of which were lent on.
  [:set_away(:madder, true), :hire("Cy", 5), :set_away(:indigo, true)],
  // A newcomer has nothing at all.
  [:hire("Cy", 5)],
  // Nobody is here, and most trees have no owner.
  [:set_away(:madder, true), :dismiss(:indigo)],
  [:dismiss(:madder), :dismiss(:indigo)],
]

test "the same holds in the odd cases" {
  set_time_limit(120s)
  expect_agreement(ada_and_ben(then: odd_summers[each(0..odd_summers.size)]))
}

test "the same holds in a week to come, which shows the plan that moving on will give" {
  set_time_limit(120s)
  season = booked(
    [
      shut_off(:fountain, 1, 3, with_swaps: true),
      away(:plum, 2, 4),
      away(:ochre, 3, 5),
      away(:madder, 3, 3),
      shut_off(:orchard, 4, 6, with_swaps: true),
    ] + every_tap_shut_in(5)
  )
  later = moved_on(season, each(1..=7))
  tab = open_season(season)
  tab.click("Open the week of {weeks.name(later.week())}")

  // The dates are read by the leaves' own tests.
  entries = read_leaves(tab).map(it => {
    Entry { ..it, text: it.text.cut_text(", due home").0.cut_text(" due home").0 }
  })

  expect_each_tree_once(tab, later.plan(), entries)
  expect_map_to_agree(tab, later.plan(), entries)
  for leaf, _ in later.plan().rota.staff { expect_leaf_to_add_up(tab, later.plan(), leaf) }
}
