import ./periods { Offer, by_key, home, hours }

const midnight = Moment.epoch()

fn door(flat: Flat, offers: List<Offer>, notice: Duration = 1h, busy: List<Period> = []) -> Door {
  Door { flat, offers, notice, busy }
}

fn starts(doors: [Door], length: Duration) -> List<F64> {
  openings(doors, length, midnight).map(it => (it.start - midnight).float_seconds() / 3600.0)
}

test "a visit fits where the offers overlap, right up to their ends" {
  expect starts([door(1, [home(9, 13)]), door(2, [by_key(10, 17)])], 2h) == [10.0, 10.5, 11.0]
  expect starts([door(1, [home(9, 13)]), door(2, [by_key(12, 17)])], 2h).is_empty()
  expect starts([door(1, [home(9, 13)]), door(2, [])], 2h).is_empty()
}

test "the longest notice decides, and exactly that much is enough" {
  expect starts([door(1, [home(9, 13)]), door(2, [home(9, 13)], notice: 11h)], 2h) == [11.0]
}

test "a visit can follow straight on from another" {
  expect starts([door(1, [home(9, 14)], busy: [hours(10, 12)])], 1h) == [9.0, 12.0, 12.5, 13.0]
}

test "a yes adds just its own time, in order and only once, and a no takes one away" {
  first = Door { ..door(1, [home(9, 12)]), yeses: [hours(14, 16), hours(6, 8), hours(10, 12)] }
  second = Door { ..door(2, [home(0, 15)]), noes: [hours(9, 11)] }
  expect starts([copy first], 2h) == [6.0, 9.0, 9.5, 10.0, 14.0]
  expect starts([first, second], 2h) == [6.0, 9.5, 10.0]
  expect starts([second, first], 2h) == [6.0, 9.5, 10.0]
}

test "a near miss names the flat to ask, for a time that its notice and its visits allow" {
  third = door(3, [], notice: 10h, busy: [hours(10, 11)])
  doors = [door(1, [home(8, 14)]), door(2, [home(9, 17)]), third]
  expect near_misses(doors, 2h, midnight, _ => []) == [NearMiss { flat: 3, period: hours(11, 13) }]
  expect near_misses([door(1, [])], 2h, midnight, _ => []).is_empty()
}

// A flat's day, hour by hour. `closed` and `busy` list the hours that aren't free.
type Hour = Int where 0 <= it < 24
data Diary { closed: List<Hour>, busy: List<Hour>, notice: Hour }
type HalfHours = Int where 1 <= it <= 6

test "it finds just what trying each half hour does" (
  first: Diary,
  second: Diary,
  third: Diary?,
  length: HalfHours,
) {
  var diaries: List<Diary> = [first, second]
  if third is some(diary) { diaries.push(diary) }

  var expected = List<F64>()
  for start in 0..=48 - length {
    if diaries.all(diary => is_free(diary, start, length)) { expected.push(F64(start) / 2.0) }
  }

  expect starts(diaries.map(door_of), 30m * length) == expected
}

fn is_free(diary: Diary, start: Int, length: Int) -> Bool {
  for half in start..start + length {
    if diary.closed.any(it => it == half / 2) or diary.busy.any(it => it == half / 2) {
      return false
    }
  }

  start >= 2 * diary.notice
}

fn door_of(diary: Diary) -> Door {
  var offers: List<Offer> = [home(0, 24)]
  for hour in diary.closed { offers = periods.without(offers, hours(hour, hour + 1)) }
  door(1, offers, notice: 1h * diary.notice, busy: diary.busy.map(hour => hours(hour, hour + 1)))
}
