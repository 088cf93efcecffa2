// This week, and the holidays and repairs that are booked from it on. It knows nothing of trees.
import json { Json }
import ./crew { Badge }
import ./park { Tap }
import ./weeks { Week, weeks_shown }

// What a booking is for. A gardener is *out* while they're away, and a tap while it's shut.
pub type Subject = gardener(Badge) | tap(Tap)

pub data Booking { subject: Subject, first: Week, last: Week, with_swaps: Bool = false }

pub fn Booking.covers(self, week: Week) -> Bool { @first <= week <= @last }

// Whether the two are for the same gardener or tap, and overlap or touch.
fn Booking.meets(self, other: Booking) -> Bool {
  @subject == other.subject and not @is_clear_before(other) and not other.is_clear_before(self)
}

// Whether a whole week lies between them. This can't overflow, even for a damaged save.
fn Booking.is_clear_before(self, later: Booking) -> Bool {
  @last < later.first and @last + 1 < later.first
}

// The one booking that this makes with all those that it meets.
fn Booking.joined_with(self, bookings: [Booking]) -> Booking {
  claim result.is_span_of(self, bookings)

  var whole = copy self
  for other in bookings {
    if not other.meets(self) { continue }
    whole.first = min(whole.first, other.first)
    whole.last = max(whole.last, other.last)
    whole.with_swaps = whole.with_swaps or other.with_swaps
  }

  whole
}

// It takes in `wanted` and each booking that meets that, and reaches no farther than they do.
spec fn Booking.is_span_of(self, wanted: Booking, bookings: [Booking]) -> Bool {
  @subject == wanted.subject
    and @first <= wanted.first
    and wanted.last <= @last
    and bookings.all(it => not it.meets(wanted) or (@first <= it.first and it.last <= @last))
    and (@first == wanted.first or bookings.any(it => it.meets(wanted) and it.first == @first))
    and (@last == wanted.last or bookings.any(it => it.meets(wanted) and it.last == @last))
}

pub type Diary { pub readonly week: Week, pub readonly bookings: List<Booking> }
  // No booking is over already, or runs past the twentieth week.
  // allow(slow-guard): each of eight gardeners and five taps has ten bookings at most.
  claim every it in @bookings {
    it.first <= it.last and @week <= it.last < @week + weeks_shown
  }

  // No tree comes home from one booking just to go out again for the next.
  // allow(slow-guard): as above.
  claim every later in 0..@bookings.size {
    every earlier in 0..later { not @bookings[earlier].meets(@bookings[later]) }
  }

pub Diary is Json

pub fn Diary.new(week: Week) -> Diary { Diary { week, bookings: [] } }

pub fn Diary.last_week(self) -> Week { @week + weeks_shown - 1 }

pub fn Diary.is_to_come(self, week: Week) -> Bool { @week < week <= @last_week() }

pub fn Diary.is_booked(self, subject: Subject, week: Week) -> Bool {
  @bookings.any(it => it.subject == subject and it.covers(week))
}

// The booking that has this gardener or tap out in that week.
pub fn Diary.booking_in(self, subject: Subject, week: Week) -> Booking? {
  @bookings.first_where(it => it.subject == subject and it.covers(week))
}

// Whether a booking that's being changed has made its swaps, and would still be running with this
// first week. If so they can't be unticked, or ticking them again would make more.
pub fn Diary.must_keep_swaps(self, was: Booking, first: Week) -> Bool {
  was.with_swaps and was.covers(@week) and first <= @week
}

pub type Refusal = backward | too_early | too_late

// A booking that's being changed may keep a first week that has passed.
pub fn Diary.refusal(self, wanted: Booking, replacing: Booking?) -> Refusal? {
  spec is_within = @week <= wanted.first <= wanted.last <= @week + 19
  claim if replacing is none { (result is none) == is_within }
  claim if is_within { result is none }

  if wanted.last < wanted.first { return :backward }
  keeps_first = replacing?.first == wanted.first
  if wanted.last < @week or (wanted.first < @week and not keeps_first) { return :too_early }
  if wanted.last > @last_week() { return :too_late }
  none
}

pub fn Diary.book(edit self, wanted: Booking) {
  require wanted.first <= wanted.last and @week <= wanted.last < @week + weeks_shown
  claim @week == old @week

  // Joining bookings books no week that she didn't ask for, and loses none that she did.
  claim every subject: Subject {
    every week: Int {
      @is_booked(subject, week)
        == (old @is_booked(subject, week) or (subject == wanted.subject and wanted.covers(week)))
    }
  }

  whole = wanted.joined_with(@bookings)
  others = @bookings.filter(it => not it.meets(wanted))

  // The others meet none of the bookings that were joined, so they don't meet the whole either.
  prove are_apart(others)
  prove every other in others {
    @bookings.all(it => not it.meets(wanted) or not it.meets(other))
  }

  prove every other in others { not other.meets(whole) }
  @bookings = others + [whole]
}

spec fn are_apart(bookings: [Booking]) -> Bool {
  every later in 0..bookings.size {
    every earlier in 0..later { not bookings[earlier].meets(bookings[later]) }
  }
}

pub fn Diary.cancel(edit self, booking: Booking) { @bookings.retain(it => it != booking) }

pub fn Diary.retain(edit self, keeps: fn(Booking) -> Bool) { @bookings.retain(keeps) }

pub fn Diary.turn_page(edit self) {
  week = @week + 1
  self = Diary { week, bookings: @bookings.filter(it => it.last >= week) }
}
