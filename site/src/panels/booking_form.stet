// The dialog in which a booking is made or changed.
import widgets/dialog { Dialog }
import ../diary { Booking, Subject }
import ../edits
import ../season { Season, Step }
import ../weeks
import ../wording/about_diary
import ./monday_form { MondayField }

// To settle is to give a last week to something that she started by hand.
pub type Errand = book | change(Booking) | settle(Subject)

table wording_of(errand: Errand) -> (Str, Str) {
  :book      => ("A New Booking", "Book it")
  :change(_) => ("Change a Booking", "Change it")
  :settle(_) => ("Give a Last Week", "Book it")
}

// What the form starts with.
fn Errand.draft(self, seen: Season) -> Booking {
  week = seen.week()
  match self {
    :book => Booking { subject: seen.subjects()[0], first: week + 1, last: week + 1 }
    :change(booking) => booking
    :settle(subject) => Booking { subject, first: week, last: week }
  }
}

fn Errand.step(self, wanted: Booking) -> Step {
  match self {
    :book => :book(wanted)
    :change(was) => :rebook(was, wanted)
    :settle(_) => :settle(wanted)
  }
}

pub view BookingForm(errand: Errand, on.close) {
  live form = edits.form()
  var draft = errand.draft(@form.seen)
  var chosen = 0
  var first = weeks.monday(@draft.first)
  var last = weeks.monday(@draft.last)
  var with_swaps = @draft.with_swaps
  var has_own_last = errand is not :book
  var objection = ""

  live subject = if errand is :book { @form.seen.subjects()[@chosen] } else { @draft.subject }
  live keeps_swaps =
    @first is some(day) and @form.seen.diary.must_keep_swaps(@draft, weeks.first_from(day))

  fn submit() {
    (first_week, last_week) = (weeks.named_by(@first), weeks.named_by(@last)) catch e {
      @objection = e.reason
      return
    }

    swaps = @with_swaps and @subject is :tap(_)
    wanted = Booking { subject: @subject, first: first_week, last: last_week, with_swaps: swaps }
    replacing = if errand is :change(was) { some(was) } else { none }
    if @form.seen.diary.refusal(wanted, replacing) is some(refusal) {
      @objection = about_diary.refusal(@form.seen.diary, refusal)
      return
    }

    @form.submit(errand.step(wanted))
    on.close()
  }

  (title, accept) = wording_of(errand)

  <Dialog aria-label={title} on.close={on.close()}>
    <form novalidate on.submit={submit()}>
      <h2>{title}</h2>
      if errand is :book {
        <label>
          "Who or what"
          <select value={edit @chosen}>
            for at, choice in @form.seen.subjects() key at {
              <option value="{at}">{named(@form.seen, choice)}</option>
            }
          </select>
        </label>
      } else {
        <p class="subject">{named(@form.seen, @subject)}</p>
      }
      <div class="weeks">
        if errand is not :settle(_) {
          <MondayField
            label="First week"
            day={edit @first}
            on.input={if not @has_own_last and @first is not none { @last = @first }}
          />
        }
        <MondayField label="Last week" day={edit @last} on.input={@has_own_last = true}/>
      </div>
      <small>
        "Give each week’s Monday, from {weeks.name(@form.seen.week())} to {weeks.name(@form.seen.diary.last_week())}."
      </small>
      if @subject is :tap(_) {
        <label>
          <input type="checkbox" checked={edit @with_swaps} disabled={@keeps_swaps}/>"With swaps"
        </label>
        <small>
          if @keeps_swaps {
            "Its swaps have been made, and stand for as long as it runs."
          } else {
            "As it begins, the swaps that the page would then offer are made, once."
          }
        </small>
      }
      <p class="danger" role="alert">{@objection}</p>
      <footer>
        <button type="button" on.click={on.close()}>"Never mind"</button>
        <button class="primary">{accept}</button>
      </footer>
    </form>
  </Dialog>
}

fn named(seen: Season, subject: Subject) -> Text {
  "{about_diary.name_in_list(seen.plan(), subject)} {about_diary.away_or_shut(subject)}"
}
