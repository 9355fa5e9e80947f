pub fn hours(start: Int, end: Int) -> Period {
  Period { start: Moment.epoch() + 1h * start, end: Moment.epoch() + 1h * end }
}

pub fn home(start: Int, end: Int) -> Offer { Offer { period: hours(start, end), entry: :home } }
pub fn by_key(start: Int, end: Int) -> Offer { Offer { period: hours(start, end), entry: :key } }

test "a period may fill an offer, but not stick out of it or straddle two" {
  offers = [home(9, 12), by_key(12, 15)]
  expect covers(offers, each(hours(9, 12), hours(10, 11), hours(12, 15)))
  expect not covers(offers, each(hours(8, 10), hours(11, 13), hours(14, 16)))
  expect not covers([], hours(9, 10))
}

test "the way in is that of the offer which holds the whole period" {
  offers = [home(9, 12), by_key(12, 15)]
  expect entry_during(offers, hours(11, 12)) == some(:home)
  expect entry_during(offers, hours(12, 13)) == some(:key)
  expect entry_during(offers, hours(11, 13)) is none
}

test "taking back the middle of an offer leaves both ends" {
  expect without([home(9, 17)], hours(12, 14)) == [home(9, 12), home(14, 17)]
  expect without([home(9, 12)], hours(9, 12)).is_empty()
}

test "offers join when they touch, unless the way in differs" {
  expect with_offer([home(9, 11), home(13, 15)], home(11, 13)) == [home(9, 15)]
  expect with_offer([home(9, 15)], by_key(11, 13)) == [home(9, 11), by_key(11, 13), home(13, 15)]
}

type Hour = Int where 0 <= it < 12
data Change { first: Hour, last: Hour, entry: Entry? }

test "the offers are the runs in a diary that's filled in hour by hour" (changes: List<Change>) {
  var offers = List<Offer>(), diary = List<Entry?>.filled(12, none)
  for change in changes {
    (start, end) = (min(change.first, change.last), max(change.first, change.last) + 1)
    for hour in start..end { diary[hour] = change.entry }
    period = hours(start, end)
    offers = match change.entry {
      some(entry) => with_offer(offers, Offer { period, entry })
      none => without(offers, period)
    }

    expect offers == runs_in(diary)
  }
}

fn runs_in(diary: [Entry?]) -> List<Offer> {
  var runs = List<Offer>(), start = 0
  for hour in 1..=diary.size {
    if hour < diary.size and diary[hour] == diary[start] { continue }
    if diary[start] is some(entry) { runs.push(Offer { period: hours(start, hour), entry }) }
    start = hour
  }

  runs
}
