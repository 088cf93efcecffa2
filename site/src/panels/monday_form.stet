// The dialog in which she says which week it is, and a field for a week.
import time { Date }
import widgets/dialog { Dialog }
import ../edits
import ../weeks { Week }

pub view MondayForm(on.close) {
  live form = edits.form()
  var day = weeks.monday(@form.seen.week())
  var objection = ""

  fn submit() {
    week = weeks.named_by(@day) catch e {
      @objection = e.reason
      return
    }

    @form.submit(:set_week(week))
    on.close()
  }

  <Dialog aria-label="Set another Monday" on.close={on.close()}>
    <form novalidate on.submit={submit()}>
      <h2>"Which Week Is It?"</h2>
      <MondayField label="This week’s Monday" day={edit @day}/>
      <p class="danger" role="alert">{@objection}</p>
      <footer>
        <button type="button" on.click={on.close()}>"Never mind"</button>
        <button class="primary">"Set the Monday"</button>
      </footer>
    </form>
  </Dialog>
}

// The browser's calendar offers only Mondays, but any day can be typed, so the form has to check.
pub view MondayField(label: Str, edit day: Date?, ...input) {
  <label>{label} <input type="date" min="1970-01-05" step="7" value={edit @day} .../></label>
}
