const mabel = Subject.gardener(:madder)
const fountain = Subject.tap(:fountain)

fn booking(subject: Subject, first: Week, last: Week, with_swaps: Bool = false) -> Booking {
  Booking { subject, first, last, with_swaps }
}

fn with_all(bookings: [Booking]) -> Diary {
  var diary = Diary(0)
  for it in bookings { diary.book(it) }
  diary
}

test "bookings that touch become one, and those with a week between don't" {
  expect with_all([booking(mabel, 1, 1), booking(mabel, 2, 2), booking(mabel, 4, 4)]).bookings
    == [booking(mabel, 1, 2), booking(mabel, 4, 4)]
}

test "one booking can join several, and leaves those of others alone" {
  diary = with_all([
    booking(mabel, 1, 1),
    booking(fountain, 2, 3),
    booking(mabel, 5, 9),
    booking(mabel, 2, 6),
  ])
  expect diary.bookings == [booking(fountain, 2, 3), booking(mabel, 1, 9)]
}

test "a joined booking is with swaps if either part was" {
  is_first = each(false, true)
  diary = with_all([
    booking(fountain, 1, 1, with_swaps: is_first),
    booking(fountain, 2, 2, with_swaps: not is_first),
  ])
  expect diary.bookings == [booking(fountain, 1, 2, with_swaps: true)]
}

test "a booking has to run forward, within this week and the next nineteen" {
  diary = Diary(0)
  expect diary.refusal(booking(mabel, 0, 19), none) is none
  expect diary.refusal(booking(mabel, 3, 2), none) == Refusal.backward
  expect diary.refusal(booking(mabel, -1, 2), none) == Refusal.too_early
  expect diary.refusal(booking(mabel, 19, 20), none) == Refusal.too_late
}

test "a running booking keeps its first week when it's changed, but can't end in the past" {
  running = booking(mabel, 0, 5)
  var diary = with_all([running, booking(fountain, 0, 1)])
  for _ in 0..2 { diary.turn_page() }
  expect diary.bookings == [running]
  expect diary.refusal(booking(mabel, 0, 2), running) is none
  expect diary.refusal(booking(mabel, 0, 1), running) == Refusal.too_early
  expect diary.refusal(booking(mabel, 1, 5), running) == Refusal.too_early
}

test "a saved diary is refused if a booking is over, too far off, or touches another" {
  saved = json.encode(with_all([booking(mabel, 1, 2), booking(mabel, 4, 5)]))
  expect json.try_decode<Diary>(saved) is not none
  (sound, damaged) =
    each((`"week":0`, `"week":3`), (`"last":5`, `"last":20`), (`"first":4`, `"first":3`))
  expect json.try_decode<Diary>(saved.replace(sound, damaged)) is none
}
