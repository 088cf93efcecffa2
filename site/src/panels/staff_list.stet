// The dialog in which gardeners are taken on, renamed and let go.
import unicode
import widgets/dialog { Dialog }
import ../crew { Badge }
import ../desk
import ../edits
import ../names
import ./gardeners { Seal }

pub view StaffList(on.close) {
  var objection: Text? = none

  <Dialog aria-label="The staff" on.close={on.close()}>
    <div class="staff" tabindex="-1">
      <h2>"The Staff"</h2>
      for round in desk.figures.rounds {
        <Member badge={round.badge} name={round.gardener.name} on.verdict={@objection = value}/>
      }
      if crew.spare_badge(desk.summer.rota.staff) is none {
        <p>"The map has colors for {Badge.all.size} gardeners, so the staff is full."</p>
      } else {
        <Newcomer on.verdict={@objection = value}/>
      }
      <footer>
        <p class="objection" role="alert">{@objection else ""}</p>
        <button on.click={on.close()}>"Done"</button>
      </footer>
    </div>
  </Dialog>
}

view Member(badge: Badge, name: Str, on.verdict: Text?) {
  fn rename(wanted: Str) {
    objection = names.objection(desk.summer.rota.staff, wanted, renaming: badge)
    if objection is none { edits.make(:rename(badge, wanted)) }
    on.verdict(objection)
  }

  <div class="member">
    <Seal badge={badge}/>
    <input aria-label="{name}’s name" value={name} on.change={rename(unicode.trim(value))}/>
    <button class="ghost" aria-label="Remove {name}" on.click={await remove(badge, name)}>
      "Remove"
    </button>
  </div>
}

fn remove(badge: Badge, name: Str) {
  detail = "Their trees go to the others for good, their pins come out, and their bookings are canceled. For a holiday, mark them as away instead."
  is_sure = await edits.confirm("Remove {name}?", detail, "Remove for good")
  if is_sure { edits.make(:dismiss(badge)) }
}

view Newcomer(on.verdict: Text?) {
  var name = ""
  var typed_hours = "5"

  fn hire() {
    wanted = Text(unicode.trim(@name))
    objection = names.objection(desk.summer.rota.staff, wanted)
    if objection is none {
      hours = crew.read_hours(@typed_hours) else return on.verdict(crew.hours_rule)
      edits.make(:hire(wanted, hours))
      @name = ""
    }

    on.verdict(objection)
  }

  <form on.submit={hire()}>
    <label>"A new gardener" <input value={edit @name}/></label>
    <label>"Hours" <input inputmode="numeric" value={edit @typed_hours}/></label>
    <button class="primary">"Take on"</button>
  </form>
}
