// This week, and the holidays and repairs that are booked from it on. It knows nothing of trees.
import json { Json }
import ./crew { Badge }
import ./park { Tap }
import ./weeks { Week, weeks_shown }

// What a booking is for. A gardener is *out* while they're away, and a tap while it's shut.
pub type Subject = gardener(Badge) | tap(Tap)

pub data Booking { subject: Subject, first: Week, last: Week, with_swaps: Bool = false }

pub fn Booking.covers(self, week: Week) -> Bool { @first <= week <= @last }

// Whether the two are for the same gardener or tap, and overlap or touch.
fn Booking.meets(self, other: Booking) -> Bool {
  @subject == other.subject and @first <= other.last + 1 and other.first <= @last + 1
}

fn Booking.joined(self, other: Booking) -> Booking {
  Booking {
    subject: @subject,
    first: min(@first, other.first),
    last: max(@last, other.last),
    with_swaps: @with_swaps or other.with_swaps,
  }
}

pub type Diary { pub readonly week: Week, pub readonly bookings: List<Booking> }
  // No booking is over already, or runs past the twentieth week.
  // allow(slow-guard): each of eight gardeners and five taps has ten bookings at most.
  claim every it in @bookings {
    it.first <= it.last and @week <= it.last < @week + weeks_shown
  }

  // No tree comes home from one booking just to go out again for the next.
  // allow(slow-guard): as above.
  claim every later in 0..@bookings.size {
    every earlier in 0..later { not @bookings[earlier].meets(@bookings[later]) }
  }

pub Diary is Json

pub fn Diary.new(week: Week) -> Diary { Diary { week, bookings: [] } }

pub fn Diary.last_week(self) -> Week { @week + weeks_shown - 1 }

pub fn Diary.is_to_come(self, week: Week) -> Bool { @week < week <= @last_week() }

pub fn Diary.is_booked(self, subject: Subject, week: Week) -> Bool {
  @bookings.any(it => it.subject == subject and it.covers(week))
}

// The booking that has this gardener or tap out in that week.
pub fn Diary.booking_in(self, subject: Subject, week: Week) -> Booking? {
  @bookings.first_where(it => it.subject == subject and it.covers(week))
}

pub type Refusal = backward | too_early | too_late

// A booking that's being changed may keep a first week that has passed.
pub fn Diary.refusal(self, wanted: Booking, replacing: Booking?) -> Refusal? {
  if wanted.last < wanted.first { return :backward }
  keeps_first = replacing?.first == wanted.first
  if wanted.last < @week or (wanted.first < @week and not keeps_first) { return :too_early }
  if wanted.last > @last_week() { return :too_late }
  none
}

pub fn Diary.book(edit self, wanted: Booking) {
  require wanted.first <= wanted.last and @week <= wanted.last < @week + weeks_shown

  var whole = copy wanted
  var others = List<Booking>()
  for booking in @bookings {
    if booking.meets(wanted) { whole = whole.joined(booking) } else { others.push(booking) }
  }

  others.push(whole)
  @bookings = others
}

pub fn Diary.cancel(edit self, booking: Booking) { @bookings.retain(it => it != booking) }

pub fn Diary.retain(edit self, keeps: fn(Booking) -> Bool) { @bookings.retain(keeps) }

pub fn Diary.turn_page(edit self) {
  week = @week + 1
  self = Diary { week, bookings: @bookings.filter(it => it.last >= week) }
}
