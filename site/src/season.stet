// The plan and its diary, kept in step. The diary only ever changes the plan as she would by hand.
import format { Flat }
import json { Json }
import ./crew { Badge, is_away }
import ./diary { Booking, Diary, Subject }
import ./park { Tap, TreeId, tree_count, tree_ids }
import ./plan { Change, Plan }
import ./rota { Keepers }
import ./swaps
import ./weeks { Week }

pub type Season {
  // This is written inline, so a plan from before there was a diary reads as a season.
  present: Flat<Plan>,
  pub readonly diary: Diary = Diary(weeks.opening_week),
  // Those that are out only because they're booked. Any other that's out is open-ended.
  due_back: List<Subject> = [],
  // Who was watering each tree as the week before ended. The first week has none before it.
  pub readonly last_keepers: Keepers? = none,
}
  // Only someone on the staff has a booking.
  // allow(slow-guard): there are few bookings.
  claim every it in @diary.bookings { is_known(@present.value, it.subject) }

  // A booking that covers this week is in effect.
  // allow(slow-guard): as above.
  claim every it in @diary.bookings { it.first > @diary.week or is_out(@present.value, it.subject) }

  // allow(slow-guard): as above.
  claim every subject in @due_back { @diary.is_booked(subject, @diary.week) }

pub Season is Json

pub type Step =
  | by_hand(Change)
  | book(Booking)
  | rebook(was: Booking, wanted: Booking)
  | cancel(Booking)
  // Makes a booking of something open-ended, so that it has a last week.
  | settle(Booking)
  | move_on
  | set_week(Week)

pub fn Step.is_booking(self) -> Bool { self is :book(_) | :rebook(_, _) | :cancel(_) | :settle(_) }

pub fn Season.new(take summer: Plan) -> Season { Season { present: Flat(summer) } }

pub fn Season.plan(self) -> read Plan { @present.value }

pub fn Season.week(self) -> Week { @diary.week }

fn is_known(summer: Plan, subject: Subject) -> Bool {
  if subject is :gardener(badge) { summer.rota.staff.has(badge) } else { true }
}

pub fn is_out(summer: Plan, subject: Subject) -> Bool {
  match subject {
    :gardener(badge) => is_away(summer.rota.staff, badge)
    :tap(tap) => summer.shut.has(tap)
  }
}

// Whether she switched it out herself, so that it stays out until she switches it back.
pub fn Season.is_open_ended(self, subject: Subject) -> Bool {
  is_out(@plan(), subject) and not @due_back.has(subject)
}

// All that can be booked, with the gardeners in their listed order.
pub fn Season.subjects(self) -> List<Subject> {
  claim every subject: Subject { result.has(subject) == is_known(@plan(), subject) }

  gardeners = @plan().rota.staff.keys().map(badge => Subject.gardener(badge))
  gardeners + Tap.all.map(tap => Subject.tap(tap))
}

// What the diary did to the plan during a step.
pub data Upshot {
  // Those that went out or came back, in the order in which they did.
  turned: List<Subject> = [],
  // This is none unless a booking with swaps began.
  swaps_made: Int? = none,
}

// A step that the rules refuse changes nothing.
pub fn Season.apply(edit self, step: Step) -> ignorable Upshot {
  // No booking or passing week takes a tree from its owner's round, or touches a pin.
  claim step is :by_hand(_) or keeps_rounds(old @plan(), @plan())

  // A booking within the twenty weeks is always taken, for a tap or for anyone on the staff.
  claim if step is :book(wanted)
      and is_known(old @plan(), wanted.subject)
      and old @week() <= wanted.first <= wanted.last <= old @week() + 19 {
    every week in wanted.first..=wanted.last { @diary.is_booked(wanted.subject, week) }
  }

  // Only she moves on, or sets another Monday, which she can do only while nothing is booked.
  claim @week() == match step {
    :move_on => old @week() + 1
    :set_week(week) if (old @diary.bookings).is_empty() => week
    else => old @week()
  }

  // In the new week, just those are out that are booked for it, or that she started by hand.
  claim if step is :move_on {
    every subject: Subject {
      is_out(@plan(), subject)
        == (old @is_open_ended(subject) or (old @diary).is_booked(subject, @week()))
    }
  }

  // What she started by hand lasts until she switches it back or gives it a last week.
  claim every subject: Subject {
    if old @is_open_ended(subject) and not step.releases(subject) { @is_open_ended(subject) }
  }

  var diary = copy @diary
  match step {
    :by_hand(change) => {
      @change_by_hand(change)
      return Upshot {}
    }
    :book(wanted) => {
      if not @can_book(wanted, none) { return Upshot {} }
      diary.book(wanted)
    }
    :rebook(was, wanted) => {
      if not diary.bookings.has(was) or not @can_book(wanted, was) { return Upshot {} }
      with_swaps = wanted.with_swaps or diary.must_keep_swaps(was, wanted.first)
      diary.cancel(was)
      diary.book(Booking { ..wanted, with_swaps })
    }
    :cancel(booking) => diary.cancel(booking)
    :settle(wanted) => {
      if not @can_book(wanted, none) or wanted.first != diary.week { return Upshot {} }
      diary.book(wanted)
      return @follow(diary, settled: wanted.subject)
    }
    :move_on => {
      diary.turn_page()
      @last_keepers = List.filled_by(tree_count, tree => @plan().keeper(tree))
    }
    :set_week(week) => {
      if not diary.bookings.is_empty() or week == diary.week { return Upshot {} }
      diary = Diary(week)
      @last_keepers = none
    }
  }

  @follow(diary)
}

// A tree that had no owner may come by one, when someone returns to a deserted park.
spec fn keeps_rounds(before: Plan, after: Plan) -> Bool {
  every tree in 0..tree_count {
    (was, now) = (before.rota.cares[tree], after.rota.cares[tree])
    now.is_pinned == was.is_pinned and (was.owner is none or now.owner == was.owner)
  }
}

spec fn keeps_staff(before: Plan, after: Plan) -> Bool {
  every badge: Badge { after.rota.staff.has(badge) == before.rota.staff.has(badge) }
}

spec fn Step.releases(self, subject: Subject) -> Bool {
  match self {
    :by_hand(:set_away(badge, false) | :dismiss(badge)) => subject == :gardener(badge)
    :by_hand(:set_tap(tap, false)) => subject == :tap(tap)
    :settle(booking) => subject == booking.subject
    else => false
  }
}

pub fn Season.moved_on(self) -> Season {
  var next = copy self
  next.apply(:move_on)
  next
}

fn Season.can_book(self, wanted: Booking, replacing: Booking?) -> Bool {
  is_known(@plan(), wanted.subject) and @diary.refusal(wanted, replacing) is none
}

// Takes up a new diary, and brings the plan into line with its week. `settled` has just been given
// a last week, and so stops being open-ended.
fn Season.follow(edit self, take diary: Diary, settled: Subject? = none) -> Upshot {
  proved require every it in diary.bookings { is_known(@plan(), it.subject) }
  proved require if settled is some(subject) { diary.is_booked(subject, diary.week) }
  claim @diary == old diary and keeps_rounds(old @plan(), @plan())
  claim every subject: Subject {
    is_out(@plan(), subject) == (old @is_open_ended(subject) or @diary.is_booked(subject, @week()))
  }

  claim every subject: Subject {
    @is_open_ended(subject) == (old @is_open_ended(subject) and subject != settled)
  }

  out = @subjects().filter(it => diary.is_booked(it, diary.week) or @is_open_ended(it))
  due_back = out.filter(it => it == settled or not @is_open_ended(it))
  turned = @turns_to_reach(out)
  var summer = copy @plan()
  turn_each(edit summer, turned, out)
  prove every tap: Tap {
    if diary.is_booked(:tap(tap), diary.week) { summer.shut.has(tap) }
  }

  swaps_made: Int? = if begins_swaps(@diary, diary) { lend_for_taps(edit summer) } else { none }
  self = Season { ..self, present: Flat(summer), diary, due_back }
  Upshot { turned, swaps_made }
}

// A week's switches are worked in this order, and any booked swaps come after them.
type Stage = taps_on | taps_shut | returns | departures

table stage_of(subject: Subject, goes_out: Bool) -> Stage {
  :tap(_)      | false => :taps_on
  :tap(_)      | true  => :taps_shut
  :gardener(_) | false => :returns
  :gardener(_) | true  => :departures
}

// Those whose switches have to be turned, so that just these are out. The sort is stable, so within
// a stage they keep their listed order.
fn Season.turns_to_reach(self, out: [Subject]) -> List<Subject> {
  claim every subject: Subject {
    result.has(subject)
      == (is_known(@plan(), subject) and is_out(@plan(), subject) != out.has(subject))
  }

  wrong = @subjects().filter(subject => is_out(@plan(), subject) != out.has(subject))
  wrong.sorted_by(subject => Int(stage_of(subject, out.has(subject))))
}

// Sends out each of the group that should be `out`, and brings back the others.
fn turn_each(edit summer: Plan, group: [Subject], out: [Subject]) {
  proved require every subject in group { is_known(summer, subject) }
  claim keeps_rounds(old summer, summer) and keeps_staff(old summer, summer)
  claim every subject: Subject {
    is_out(summer, subject)
      == if group.has(subject) { out.has(subject) } else { is_out(old summer, subject) }
  }

  for next in group { turn(edit summer, next, out.has(next)) }
}

fn turn(edit summer: Plan, turned: Subject, goes_out: Bool) {
  proved require is_known(summer, turned)
  claim keeps_rounds(old summer, summer) and keeps_staff(old summer, summer)
  claim every subject: Subject {
    is_out(summer, subject)
      == if subject == turned { goes_out } else { is_out(old summer, subject) }
  }

  match turned {
    :gardener(badge) => summer.apply(:set_away(badge, goes_out))
    :tap(tap) => summer.apply(:set_tap(tap, goes_out))
  }
}

// Makes the swaps that the page would offer, and counts them. With a tap shut, they only lend.
fn lend_for_taps(edit summer: Plan) -> Int {
  proved require not summer.shut.is_empty()
  claim keeps_rounds(old summer, summer) and keeps_staff(old summer, summer)
  claim every subject: Subject { is_out(summer, subject) == is_out(old summer, subject) }

  offered = swaps.suggest(summer)
  summer.apply(swaps.change_for(offered))
  offered.size
}

// Whether a tap's booking with swaps is running that wasn't before.
fn begins_swaps(before: Diary, after: Diary) -> Bool {
  claim if result {
    any tap: Tap { after.is_booked(:tap(tap), after.week) }
  }

  Tap.all.any(tap => runs_with_swaps(after, tap) and not runs_with_swaps(before, tap))
}

fn runs_with_swaps(diary: Diary, tap: Tap) -> Bool {
  diary.bookings.any(it => it.subject == :tap(tap) and it.with_swaps and it.covers(diary.week))
}

fn Season.change_by_hand(edit self, change: Change) {
  var summer = copy @plan()
  summer.apply(change)

  // Switching back ends a running booking, and removing a gardener ends all of theirs.
  var diary = copy @diary
  diary.retain(it => {
    is_known(summer, it.subject) and (it.first > @week() or is_out(summer, it.subject))
  })

  due_back = @due_back.filter(subject => is_out(summer, subject))
  self = Season { ..self, present: Flat(summer), diary, due_back }

  // A newcomer may be given the same color, and mustn't be told of what its last wearer had.
  if change is :dismiss(badge) and @last_keepers is some(keepers) {
    @last_keepers =
      List.filled_by(tree_count, tree => if keepers[tree] == badge { none } else { keepers[tree] })
  }
}

pub data Turnover { taken_on: List<TreeId>, given_up: List<TreeId> }

// How a gardener's trees have changed since the week before ended, unless this is the first. This
// goes by keepers and not holders, since a leaf lists nothing to water in a week with no water.
pub fn Season.turnover(self, badge: Badge) -> Turnover? {
  before = try @last_keepers
  Turnover {
    taken_on: tree_ids.filter(tree => @plan().keeper(tree) == badge and before[tree] != badge),
    given_up: tree_ids.filter(tree => @plan().keeper(tree) != badge and before[tree] == badge),
  }
}
