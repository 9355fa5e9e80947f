import bytes
import ./visit { Yes }

test "a key that an earlier release lent is still lent" {
  lent: List<Text> = ["one", "other"]
  var cell = List<u8>()
  bytes.write_row(lent, edit cell)
  hold = Hold { entry: :key, lent: :unrecorded([]) }
  holds = Map.of_pairs([(Text("one"), copy hold), ("other", hold)])
  expect bytes.read_row<SavedHolds>(cell) == some(SavedHolds { holds })
}

test "an earlier release's hold gives back only the hours that must have been on offer" {
  (entry, is_on_yes) = (each(Entry.all), each(false, true))
  var cell = List<u8>()
  bytes.write_row(HoldV1 { entry, declined: [periods.hours(11, 13)] }, edit cell)
  hold = bytes.read_row<Hold>(cell) else panic("unreadable")
  visit = Visit {
    repair_id: "leak",
    title: "Leak",
    flats: [1, 2],
    period: periods.hours(10, 12),
    reserved_at: Moment.epoch(),
    is_first: true,
    yeses: [Yes { flat: if is_on_yes { 1 } else { 2 }, by: "", at: Moment.epoch() }],
    request_id: "asked",
  }

  expect hold.entry == entry
  expect lent_hours(Map.of_pairs([(Text("id"), hold)]), 1, "id", visit)
    == if entry is :key and not is_on_yes { [periods.hours(10, 11)] } else { [] }
}
