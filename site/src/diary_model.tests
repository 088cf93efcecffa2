// A plain model of the owner's rules for the diary. It keeps no bookings, but a mark for each week
// that someone or something is booked, and it works the switches as she would by hand.
import json
import random
import ./diary { Booking, Subject }
import ./example
import ./forecast { Forecast }
import ./ledger { Ledger }
import ./park { Tap, TreeId, tree_ids }
import ./plan { Change, Plan }
import ./samples { changed, june_7 }
import ./season { Season, Step }
import ./swaps

data Mark { subject: Subject, week: Int, with_swaps: Bool }

data Model { summer: Plan, week: Int, marks: List<Mark> = [], switched: List<Subject> = [] }

fn Model.is_marked(self, subject: Subject, week: Int) -> Bool {
  @marks.any(it => it.subject == subject and it.week == week)
}

// The unbroken run of marks that takes in this week.
fn Model.run(self, subject: Subject, week: Int) -> List<Mark> {
  if not @is_marked(subject, week) { return [] }
  var from = week, to = week
  while @is_marked(subject, from - 1) { from -= 1 }
  while @is_marked(subject, to + 1) { to += 1 }
  @marks.filter(it => it.subject == subject and from <= it.week <= to)
}

fn Model.rub_out(edit self, subject: Subject, week: Int) {
  run = @run(subject, week)
  @marks.retain(it => not run.has(it))
}

fn Model.mark(edit self, booking: Booking) {
  for week in max(booking.first, @week)..=booking.last {
    @marks.push(Mark { subject: booking.subject, week, with_swaps: booking.with_swaps })
  }

  if @run(booking.subject, booking.last).any(it => it.with_swaps) {
    run = @run(booking.subject, booking.last)
    for edit it in @marks { it.with_swaps = it.with_swaps or run.has(it) }
  }
}

fn Model.swapping(self) -> List<Tap> {
  Tap.all.filter(tap => @run(:tap(tap), @week).any(it => it.with_swaps))
}

fn Model.is_out(self, subject: Subject) -> Bool {
  @switched.has(subject) or @is_marked(subject, @week)
}

fn Model.switch(edit self, subject: Subject, is_out: Bool) {
  if is_out {
    if not @is_out(subject) { @switched.push(subject) }
  } else {
    @switched.retain(it => it != subject)
    @rub_out(subject, @week)
  }
}

fn Model.follow(edit self, step: Step) {
  swapped = @swapping()
  match step {
    :book(booking) => @mark(booking)
    :cancel(booking) => @rub_out(booking.subject, booking.last)
    :rebook(was, wanted) => {
      has_swapped = was.with_swaps and max(was.first, wanted.first) <= @week
      @rub_out(was.subject, was.last)
      @mark(Booking { ..wanted, with_swaps: wanted.with_swaps or has_swapped })
    }
    :settle(booking) => {
      @switched.retain(it => it != booking.subject)
      @mark(booking)
    }
    :move_on => {
      @marks.retain(it => it.week != copy @week)
      @week += 1
    }
    :set_week(week) => if @marks.is_empty() { @week = week }
    :by_hand(change) => {
      match change {
        :set_away(badge, away) => @switch(:gardener(badge), away)
        :set_tap(tap, is_shut) => @switch(:tap(tap), is_shut)
        :dismiss(badge) => {
          @switch(:gardener(badge), false)
          @marks.retain(it => it.subject != :gardener(badge))
        }
        else => {}
      }

      @summer.apply(change)
    }
  }

  team = @summer.rota.staff.keys()
  changes = Tap.all.filter(it => not @is_out(:tap(it))).map(it => Change.set_tap(it, false))
    + Tap.all.filter(it => @is_out(:tap(it))).map(it => Change.set_tap(it, true))
    + team.filter(it => not @is_out(:gardener(it))).map(it => Change.set_away(it, false))
    + team.filter(it => @is_out(:gardener(it))).map(it => Change.set_away(it, true))
  @summer = changed(@summer, changes)
  if @swapping().any(tap => not swapped.has(tap)) {
    @summer.apply(swaps.change_for(swaps.suggest(@summer)))
  }
}

// Bookings are short and near, so that they often meet.
fn drawn_step(season: Season, edit rng: random.Rng) -> Step {
  (subjects, bookings) = (season.subjects(), season.diary.bookings)
  subject = subjects[rng.below(subjects.size)]
  first = season.week() + rng.below(4)
  last = first + rng.below(3)
  wanted = Booking { subject, first, last, with_swaps: subject is :tap(_) and rng.below(2) == 0 }
  some_booking = bookings.get(rng.below(bookings.size + 1))
  match (rng.below(21), subject, some_booking) {
    (0..=4, _, _) => :move_on
    (5, _, some(booking)) => :cancel(booking)
    (6..=7, _, some(was)) => :rebook(was, Booking {
      ..was,
      first: if rng.below(2) == 0 { min(was.first, last) } else { first },
      last,
      with_swaps: was.subject is :tap(_) and rng.below(2) == 0,
    })
    (8..=10, _, _) if season.is_open_ended(subject) =>
      :settle(Booking { ..wanted, first: season.week() })
    (8..=11, :gardener(badge), _) => :by_hand(:set_away(badge, rng.below(2) == 0))
    (8..=11, :tap(tap), _) => :by_hand(:set_tap(tap, rng.below(2) == 0))
    (12, :gardener(badge), _) => :by_hand(:dismiss(badge))
    (12, _, _) => :by_hand(:hire("Ada", 5))
    (13, :gardener(badge), _) => :by_hand(:pin(tree_ids[rng.below(50)], badge))
    (13, _, _) => :set_week(first)
    (14, :gardener(badge), _) => :by_hand(:give(tree_ids[rng.below(50)], badge))
    else => :book(wanted)
  }
}

test "whatever she books or switches, the plan is as she'd have made it by hand" {
  set_time_limit(240s)
  var rng = random.new(u32(each(0..60)))
  var season = copy example.season
  var model = Model { summer: example.plan, week: june_7 }
  for _ in 0..40 {
    step = drawn_step(season, edit rng)
    season.apply(step)
    model.follow(step)
    expect season.plan() == model.summer and season.week() == model.week
    for subject in season.subjects() {
      expect season.is_open_ended(subject) == model.switched.has(subject)
      for week in model.week..model.week + 7 {
        booking = season.diary.booking_in(subject, week)
        expect booking?.last == model.run(subject, week).map(it => it.week).max()
      }
    }
  }
}

test "each week arrives as it was foretold, across reloads, and in the end every tree is home" {
  set_time_limit(240s)
  var rng = random.new(u32(each(100..130)))
  var season = copy example.season
  for _ in 0..30 { season.apply(drawn_step(season, edit rng)) }
  at_first = season.plan().rota.cares.map(it => (it.owner, it.is_pinned))
  for outlook in Forecast(season).shown() {
    expect outlook.season == season and outlook.figures == Ledger(season.plan())
    season = json.decode<Season>(json.encode(season))
    season.apply(:move_on)
  }

  for subject in season.subjects() {
    match subject {
      :gardener(badge) => season.apply(:by_hand(:set_away(badge, false)))
      :tap(tap) => season.apply(:by_hand(:set_tap(tap, false)))
    }
  }

  for tree, (owner, is_pinned) in at_first {
    expect owner is none or season.plan().keeper(tree_ids[tree]) == owner
    expect season.plan().rota.cares[tree].is_pinned == is_pinned
  }
}

test "each loan comes home on its date and not before, and has one unless she started something" {
  set_time_limit(240s)
  var rng = random.new(u32(each(200..230)))
  var season = copy example.season
  for _ in 0..20 { season.apply(drawn_step(season, edit rng)) }
  ahead = Forecast(season)
  is_all_booked = not season.subjects().any(subject => season.is_open_ended(subject))
  var dates = Map<TreeId, Int?>()
  for tree in tree_ids {
    if season.plan().rota.cares[tree].borrower is not none {
      dates[tree] = ahead.due_home(tree, ahead.weeks[0])
    }
  }

  expect not is_all_booked or dates.all((_, date) => date is not none)
  for _ in 0..22 {
    season.apply(:move_on)
    rota = season.plan().rota
    for tree, date in dates {
      is_home = rota.cares[tree].borrower is none and rota.holder(tree) is not none
      expect is_home == (date == season.week())
    }

    dates.retain((_, date) => date != season.week())
  }
}
