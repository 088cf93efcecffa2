import icons { Icon }
import widgets/dialog
import widgets/shortcuts { Command }
import widgets/toasts
import widgets/tooltips
import ./desk
import ./edits
import ./example
import ./foresight
import ./ledger
import ./map/legend { Legend }
import ./map/park_map { ParkMap }
import ./panels/dateline { AheadBanner, Dateline }
import ./panels/diary_section { DiarySection }
import ./panels/gardeners { Gardeners }
import ./panels/leaves { Leaves }
import ./panels/remarks { Remarks }
import ./panels/staff_list { StaffList }
import ./panels/tree_index { TreeIndex }
import ./saving
import ./wording/about_swaps

type Shortcut = undo | redo

const commands: List<Command<Shortcut>> = [
  Command { id: :undo, label: "Undo", keys: "mod+z" },
  Command { id: :redo, label: "Redo", keys: "mod+shift+z" },
]

view Page() {
  var listener = shortcuts.Listener()

  <main
    class="book light"
    on.keydown={match @listener.press(event, commands) {
      some(:undo) => edits.step_back()
      some(:redo) => edits.step_forward()
      none => {}
    }}
  >
    <Masthead/>
    <AheadBanner/>
    if saving.is_unreadable {
      <p class="alert warning" role="alert">
        "Your saved plan couldn’t be read, so this is the example."
      </p>
    }
    <div class="spread">
      <div class="map-side"><Dateline/><ParkMap/><Legend/></div>
      <div class="margin">
        <GardenersSection/>
        <Remarks/>
      </div>
    </div>
    <DiarySection/>
    <LeavesSection/>
    <Colophon/>
    <dialog.ConfirmDialog/>
    <toasts.ToastList/>
    <tooltips.Tooltips/>
  </main>
}

view Masthead() {
  warning = if desk.is_ahead { none } else { about_swaps.deal_warning(desk.summer) }

  <header id="masthead" class="masthead">
    <hgroup>
      <h1>"Sharing the Summer Watering"</h1>
      <p>"Ten saplings each sounds fair, until somebody gets the ten farthest from a tap."</p>
    </hgroup>
    <div class="controls">
      <div class="row">
        <button class="ghost" disabled={not edits.can_undo} on.click={edits.step_back()}>
          <Icon name={icons.undo_2}/>"Undo"
        </button>
        <button class="ghost" disabled={not edits.can_redo} on.click={edits.step_forward()}>
          <Icon name={icons.redo_2}/>"Redo"
        </button>
        <button
          class="primary"
          aria-describedby="for-good"
          disabled={desk.is_ahead}
          on.click={edits.make(:deal)}
        >
          "Deal the rounds"
        </button>
      </div>
      <p id="for-good">{warning else ""}</p>
    </div>
  </header>
}

view GardenersSection() {
  var is_changing = false

  <section class="staffing">
    <header>
      <h2>"The Gardeners"</h2>
      <button class="link" disabled={desk.is_ahead} on.click={@is_changing = true}>
        "Change the staff"
      </button>
    </header>
    <Gardeners/>
    if @is_changing { <StaffList on.close={@is_changing = false}/> }
  </section>
}

view LeavesSection() {
  var shows_index = false

  <section class="back-matter">
    <header>
      <h2>"A Leaf for Each Gardener"</h2>
      <div class="row">
        <button on.click={@shows_index = true}><Icon name={icons.list}/>"Index of trees"</button>
        <button disabled={foresight.is_catching_up} on.click={Window.print()}>
          <Icon name={icons.printer}/>"Print the map and leaves"
        </button>
      </div>
    </header>
    <Leaves/>
    if @shows_index { <TreeIndex on.close={@shows_index = false}/> }
  </section>
}

view Colophon() {
  <footer>
    "Larkmere Park is made up. Times assume {ledger.can_paces_an_hour.with_commas()} can-paces an hour. "
    "Your plan is kept in this browser. "
    <button
      class="link"
      disabled={desk.is_ahead or saving.season == example.season}
      on.click={await start_over()}
    >
      "Start over"
    </button>
  </footer>
}

fn start_over() {
  is_sure = await edits.confirm(
    "Start over?",
    "The example takes the place of your staff, hours, pins and diary. Undo can bring them back only until the page is closed or reloaded.",
    "Replace my plan",
  )

  if is_sure { edits.start_over() }
}
