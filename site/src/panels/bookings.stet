// The list of what's booked, and of what she has started by hand.
import icons { Icon }
import ../desk
import ../diary { Booking, Subject }
import ../edits
import ../saving
import ../wording/about_diary
import ./booking_form { BookingForm, Errand }
import ./gardeners { Seal }

pub view Bookings() {
  var errand: Errand? = none

  live open_ended = saving.season.subjects().filter(subject => saving.season.is_open_ended(subject))
  live bookings = saving.season.diary.bookings.sorted_by(it => (it.first, it.last))

  <div class="bookings" tabindex="-1">
    <header>
      <h3>"Holidays and repairs"</h3>
      <button class="small" on.click={@errand = :book}>
        <Icon name={icons.plus}/>"Add a booking"
      </button>
    </header>
    <ul>
      for subject in @open_ended key subject {
        <OpenEnded subject={subject} on.settle={@errand = :settle(subject)}/>
      }
      for booking in @bookings key (booking.subject, booking.first) {
        <Entry booking={booking} on.change={@errand = :change(booking)}/>
      }
    </ul>
    if @open_ended.is_empty() and @bookings.is_empty() {
      <p class="nothing">
        "Nothing is booked. Book a gardener away or a tap shut, and see what it does to the weeks ahead."
      </p>
    }
    if @errand is some(errand) { <BookingForm errand={errand} on.close={@errand = none}/> }
  </div>
}

view Entry(booking: Booking, on.change) {
  name = about_diary.name_in_list(desk.summer, booking.subject)
  terms = about_diary.booking_terms(booking)

  <li class="booking" class.running={booking.covers(saving.season.week())}>
    <Emblem subject={booking.subject}/>
    <p><strong>{name}</strong> " " <span>{terms}</span></p>
    <div class="actions">
      <button class="link" aria-label="Change {name} {terms}" on.click={on.change()}>
        "Change"
      </button>
      <button
        class="link"
        aria-label="Cancel {name} {terms}"
        on.click={edits.take_step(:cancel(booking))}
      >
        "Cancel"
      </button>
    </div>
  </li>
}

view OpenEnded(subject: Subject, on.settle) {
  name = about_diary.name_in_list(desk.summer, subject)

  <li class="running">
    <Emblem subject={subject}/>
    <p>
      <strong>{name}</strong> " "
      <span>"{about_diary.away_or_shut(subject)} until switched back"</span>
    </p>
    <div class="actions">
      <button class="link" aria-label="Give a last week to {name}" on.click={on.settle()}>
        "Give a last week"
      </button>
    </div>
  </li>
}

view Emblem(subject: Subject) {
  match subject {
    :gardener(badge) => <Seal badge={badge}/>
    :tap(_) => <span class="dry-tap" aria-hidden="true"><Icon name={icons.droplet_off}/></span>
  }
}
