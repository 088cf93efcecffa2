// A leaf for each gardener to take away, with their trees and how their load compares.
import icons { Icon }
import ../crew { Badge }
import ../desk
import ../ledger { Round }
import ../map/park_map { RoundMap }
import ../park { Tap, TreeId }
import ../walks
import ../wording { name_of }
import ../wording/about_rounds
import ../wording/about_trees
import ./dateline { WeekShown }
import ./tree_names { WholeName, WholeNames }

pub view Leaves() {
  <div class="leaves">
    for round in desk.figures.rounds { <Leaf round={round}/> }
  </div>
  if desk.figures.rounds.is_empty() {
    <p class="empty">"There are no gardeners, so there are no leaves."</p>
  }
}

view Leaf(round: Round) {
  <article id="leaf-{round.badge.name}" class="leaf" style.--tint={round.badge.color}>
    <div class="heading">
      <header>
        <Sprig/>
        <h3><small>"The round of "</small>{round.gardener.name}</h3>
        <Sprig/>
      </header>
      <p class="week"><WeekShown/></p>
    </div>
    <p class="comparison">{about_rounds.comparison(desk.summer, round)}</p>
    if desk.outlook.season.turnover(round.badge) is some(change) {
      <p class="turnover">
        <WholeNames text={about_rounds.turnover(round.gardener.name, change, desk.due_home)}/>
      </p>
    }
    <RoundMap round={round}/>
    for tap in Tap.all { <FromTap round={round} tap={tap}/> }
    <Waiting round={round}/>
    if not round.trees.is_empty() { <Totals round={round}/> }
  </article>
}

view Sprig() {
  <svg class="sprig" viewBox="0 0 70 40" aria-hidden="true">
    <path d="M68 20H14" fill="none"/>
    for x in [26, 40, 54] {
      <path d="M{x} 20q-2-13-15-15q1 13 15 15zM{x + 5} 20q-2 13-15 15q1-13 15-15z"/>
    }
    <path d="M18 20q-8-7-17 0q9 7 17 0z"/>
  </svg>
}

view FromTap(round: Round, tap: Tap) {
  served = round.trees.filter(tree => walks.nearest(tree, desk.summer.shut)?.tap == tap)

  if served.is_empty() { return }

  <h4>"From the {tap.label}"</h4>
  <ul>
    for tree in served {
      <li>
        <TreeName tree={tree} lender={desk.summer.lender_shown(tree)}/>
        <span class="carry">" {about_trees.cans_times_paces(desk.summer, tree)} "</span>
        <span class="labor">{desk.labors[tree].with_commas()}</span>
        <Due tree={tree}/>
      </li>
    }
  </ul>
}

view Due(tree: TreeId) {
  if desk.due_home[tree] is some(week) { <em class="due">" {wording.due_home(week)}"</em> }
}

view TreeName(tree: TreeId, lender: Badge? = none) {
  <span class="tree">
    <WholeName name={park.tree_name(tree)}/>
    if desk.summer.rota.cares[tree].is_pinned {
      <span role="img" aria-label="pinned"><Icon name={icons.pin}/></span>
    }
    if lender is some(badge) { <em>" for {name_of(desk.summer, badge)}"</em> }
  </span>
}

// The trees of a gardener who isn't watering them, because they're lent out or uncovered.
view Waiting(round: Round) {
  waiting = desk.summer.rota.owned_by(round.badge).filter(tree => not round.trees.has(tree))

  if waiting.is_empty() and not round.trees.is_empty() { return }

  <h4>
    if waiting.is_empty() { "No trees yet" } else { "In the meantime" }
  </h4>
  <ul>
    for tree in waiting {
      <li>
        <TreeName tree={tree}/>
        match desk.summer.keeper(tree) {
          some(keeper) => <em class="carry">
            " lent to {name_of(desk.summer, keeper)}"
            if desk.due_home[tree] is some(week) {
              ", " <span class="date">{wording.due_home(week)}</span>
            }
          </em>
          none => <strong class="carry">" uncovered"</strong>
        }
      </li>
    }
  </ul>
}

view Totals(round: Round) {
  <footer>
    <p class="total">
      <span>"{wording.count_of_trees(round.trees.size)}, {round.cans()} cans "</span>
      <span>"{round.load.with_commas()} can-paces"</span>
    </p>
    <p class="time" class.overworked={round.is_overworked()}>
      "About {about_rounds.time_taken(round)} a week, with {round.gardener.hours.with_noun("hour", "hours")} to give"
    </p>
  </footer>
}
