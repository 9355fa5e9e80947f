// These break each rule on purpose, starting from the sample in rules.tests. There it's midnight,
// flats 1 and 2 have offered hours 20 to 60, and the ceiling's visit is at hour 30.
import server/private_rows { Private }
import ./periods { home, hours }
import ./rules {
  broken_by, broken_from, ceiling_visit, close, lend_key, sample, sample_with_landlord_in_flat_1,
}
import ./state { Notice }
import ./visit { Cause, Ending, Yes }

// A first visit for the tap in flat 2, which takes an hour.
pub fn tap_visit(start: Int) -> Visit {
  Visit {
    ..ceiling_visit(),
    repair_id: "tap",
    title: "Tap",
    flats: [2],
    period: hours(start, start + 1),
  }
}

fn broken_by_adding(visit: Visit, user_id: Str = "landlord") -> Text {
  broken_by(user_id, db => db.visits.put("new", visit))
}

fn call_off(edit db: State, cause: Cause, by: Str, at: Moment = Moment.epoch()) {
  visits = db.standing_visits(Moment.epoch())
  db.call_off(visits, Ending { cause, by, at })
}

test "a new visit has to be the landlord's, for the whole job, offered, free and far enough off" {
  expect broken_by_adding(tap_visit(each(24, 29, 32, 59))) == ""
  expect broken_by_adding(tap_visit(24), user_id: "bo").contains("only the landlord reserves")
  expect broken_by_adding(tap_visit(23)) == "nobody gets less notice than was agreed"
  expect broken_by_adding(tap_visit(31)).contains("no flat has two visits at once")
  expect broken_by_adding(tap_visit(60)).contains("inside an offer from every flat")
  expect broken_by_adding(Visit { ..tap_visit(24), flats: [1] }).contains("for the whole job")
  expect broken_by_adding(Visit { ..tap_visit(24), period: hours(24, 26) })
    .contains("for the whole job")
}

test "a closed repair gets no visit" {
  var closed = sample()
  close(edit closed, "tap")
  expect broken_from(closed, "landlord", db => db.visits.put("new", tap_visit(24)))
    .contains("of an open repair")
}

test "the record can't show more notice than was given" {
  backdated = Visit { ..tap_visit(24), reserved_at: Moment.epoch() - 1h }
  expect broken_by_adding(backdated) == "nobody gets less notice than was agreed"
}

test "a changed time replaces the visit, and starts with nobody's permission" {
  later = Visit { ..ceiling_visit(), period: hours(40, 42), is_first: false }
  expect broken_by_adding(later).contains("no repair has two to come")
  expect broken_by_moving_to(later) == ""

  yes = Yes { flat: 1, by: "ann", at: Moment.epoch() }
  carried_over = each(Visit { ..later, is_first: true }, Visit { ..later, yeses: [yes] })
  expect broken_by_moving_to(carried_over) == "permission never carries over to a changed time"
}

fn broken_by_moving_to(visit: Visit) -> Text {
  broken_by("landlord", db => {
    call_off(edit db, :time_changed, "landlord")
    db.visits.put("new", visit)
  })
}

test "a visit only stands while its time is on offer" {
  rule = "a visit only stands while its time is on offer"
  expect broken_by("bo", db => db.offers.put(2, Private("2", [home(30, 32)].list()))) == ""
  expect broken_by("bo", db => db.offers.put(2, Private("2", [home(31, 60)].list()))) == rule
  expect broken_by("ann", db => db.offers.remove(1)) == rule
}

test "a lent key keeps its own visit standing, and lets in no other" {
  rule = "a visit only stands while its time is on offer"
  var lent = sample()
  lend_key(edit lent, "visit")
  expect broken_from(lent, "ann", db => db.offers.remove(1)) == ""

  lent.offers.remove(1)
  expect broken_from(lent, "ann", db => lend_key(edit db, "withdrawn")) == rule
  expect broken_from(lent, "ann", db => db.offers.put(1, Private("1", [home(31, 40)].list())))
    == rule

  broken = broken_from(lent, "landlord", db => {
    call_off(edit db, :time_changed, "landlord")
    db.visits.put("new", Visit { ..ceiling_visit(), is_first: false })
  })

  expect broken.contains("inside an offer from every flat")
}

test "a visit can't be moved, removed or brought back" {
  moved = Visit { ..ceiling_visit(), period: hours(40, 42) }
  expect broken_by("landlord", db => db.visits.put("visit", moved)).contains("never changes")
  expect broken_by("landlord", db => db.visits.remove("visit")).contains("never changes")
  expect broken_by("landlord", db => db.visits.put("withdrawn", ceiling_visit()))
    .contains("stays that way")
}

// Adds flat 3 to the ceiling and its visit, and then lets `spoil` change that visit.
fn broken_by_adding_flat(before: State, user_id: Str, spoil: fn(edit Visit)) -> Text {
  additions = [Addition { flats: [3], at: Moment.epoch() }].list()
  var visit = Visit { ..ceiling_visit(), flats: [1, 2, 3], additions }
  spoil(edit visit)
  broken_from(before, user_id, db => {
    _ = db.repairs.update("ceiling", repair => { repair.job.flats = visit.flats })
    db.visits.put("visit", visit)
  })
}

fn sample_with_offer_from_cy() -> State {
  var db = sample()
  db.offers.put(3, Private("3", [home(30, 33)].list()))
  db
}

test "only the landlord adds a flat to a visit, along with its repair, and it's recorded" {
  (db, rule) = (sample_with_offer_from_cy(), "only the landlord adds a flat")
  expect broken_by_adding_flat(db, "landlord", _ => {}) == ""
  expect broken_by_adding_flat(db, "cy", _ => {}).contains("only the landlord")
  expect broken_by_adding_flat(db, "landlord", it => { it.flats = [1, 3] })
    .contains("no flat comes off it")
  expect broken_by_adding_flat(db, "landlord", it => it.additions.clear()).contains(rule)
  expect broken_by_adding_flat(db, "landlord", it => { it.additions[0].at -= 1h }).contains(rule)
  expect broken_by_adding_flat(db, "landlord", it => { it.flats = [1, 2] }).contains(rule)

  additions = [Addition { flats: [3], at: Moment.epoch() }].list()
  without_repair = Visit { ..ceiling_visit(), flats: [1, 2, 3], additions }
  expect broken_from(db, "landlord", it => it.visits.put("visit", without_repair)).contains(rule)
}

type Hitch = not_offered | too_soon | taken

test "a flat is only added to a visit that its offers, its notice and its other visits allow" {
  var db = sample_with_offer_from_cy()
  match each(Hitch.all) {
    :not_offered => db.offers.put(3, Private("3", [home(31, 33)].list()))
    :too_soon => db.notices.put(3, Notice { hours: 31 })
    :taken => db.visits.put("other", Visit { ..tap_visit(31), flats: [3] })
  }

  expect broken_by_adding_flat(db, "landlord", _ => {}).contains("a flat is only added to a visit")
}

fn say_yes_for_flat_1(edit db: State, by: Str, at: Moment = Moment.epoch()) {
  db.visits.put("visit", Visit { ..ceiling_visit(), yeses: [Yes { flat: 1, by, at }] })
}

test "only a flat's tenants say yes for it" {
  (rule, other) = ("only a flat's tenants say yes for it", each("bo", "landlord"))
  expect broken_by("ann", db => say_yes_for_flat_1(edit db, "ann")) == ""
  expect broken_by(other, db => say_yes_for_flat_1(edit db, "ann")) == rule
  expect broken_from(
    sample_with_landlord_in_flat_1(),
    other,
    db => say_yes_for_flat_1(edit db, other),
  ) == rule
}

test "a yes is recorded truthfully, and stays in the record" {
  rule = "only a flat's tenants say yes for it"
  expect broken_by("ann", db => say_yes_for_flat_1(edit db, "al")) == rule
  expect broken_by("ann", db => say_yes_for_flat_1(edit db, "ann", at: hours(1, 2).start)) == rule

  var agreed = sample()
  say_yes_for_flat_1(edit agreed, "ann")
  expect broken_from(agreed, each("bo", "landlord"), db => db.visits.put("visit", ceiling_visit()))
    == rule
}

test "a tenant withdraws for their own flat, and only the landlord cancels" {
  rule = "a tenant withdraws for their own flat, and only the landlord cancels"
  other = each("ann", "landlord")
  expect broken_by("bo", db => call_off(edit db, :withdrawn(2), "bo")) == ""
  expect broken_by(other, db => call_off(edit db, :withdrawn(2), other)) == rule
  expect broken_by("cy", db => call_off(edit db, :withdrawn(3), "cy")) == rule
  expect broken_by("bo", db => call_off(edit db, :cancelled, "bo")) == rule
  expect broken_from(
    sample_with_landlord_in_flat_1(),
    "landlord",
    db => call_off(edit db, :withdrawn(1), "landlord"),
  ) == rule
}

test "the record says who really called a visit off, and when" {
  rule = "a tenant withdraws for their own flat, and only the landlord cancels"
  expect broken_by("landlord", db => call_off(edit db, :cancelled, "landlord")) == ""
  expect broken_by("landlord", db => call_off(edit db, :cancelled, "bo")) == rule
  expect broken_by("bo", db => call_off(edit db, :withdrawn(2), "bo", at: hours(1, 2).start))
    == rule
}

// In this sample, the ceiling's visit ended at midnight, and is still inside its offers.
fn sample_after_visit() -> State {
  var db = sample()
  db.visits.put("visit", Visit { ..ceiling_visit(), period: hours(-2, 0) })
  for flat in [1, 2] {
    db.offers.put(flat, Private("{flat}", [home(-2, 60)].list()))
  }

  db
}

type Sequel = offer_dropped | repair_closed | repair_edited | next_visit

fn move_on(edit db: State, sequel: Sequel) {
  match sequel {
    :offer_dropped => db.offers.remove(1)
    :repair_closed => close(edit db, "ceiling")
    :repair_edited => {
      _ = db.repairs.update("ceiling", repair => { repair.job.flats = [3] })
    }
    :next_visit => db.visits.put("new", Visit { ..ceiling_visit(), is_first: false })
  }
}

// `broken_from` can't break this rule, since every change goes on to keep such visits over.
test "once people have moved on from a visit, it has to stay over" {
  var db = sample_after_visit()
  tx = saved_state.fake_tx("landlord", Moment.epoch(), landlord_rank)
  expect nothing_unsound_comes_back(db, tx)
  move_on(edit db, each(Sequel.all))
  expect not nothing_unsound_comes_back(db, tx)
  past_visits.keep_unsound_visits_over(sample_after_visit(), edit db, tx.now)
  expect nothing_unsound_comes_back(db, tx)
}

test "once a visit's details have been edited after it, it has to stay over" {
  before = sample_after_visit()
  tx = saved_state.fake_tx("landlord", Moment.epoch(), landlord_rank)
  var db = copy before
  _ = db.repairs.update("ceiling", repair => { repair.job.worker = "Lee" })
  expect not nothing_edited_comes_back(before, db, tx)
  past_visits.keep_unsound_visits_over(before, edit db, tx.now)
  expect nothing_edited_comes_back(before, db, tx)
}

test "a visit isn't marked as over before it is, and the mark can't be taken off" {
  rule = "a visit that's off or over stays that way"
  marked = Visit { ..ceiling_visit(), stays_over: true }
  expect broken_by("landlord", db => db.visits.put("visit", marked)) == rule
  expect broken_by_adding(Visit { ..tap_visit(24), stays_over: true }) == rule

  var over = sample()
  over.visits.put("visit", marked)
  expect broken_from(over, "landlord", db => db.visits.put("visit", ceiling_visit())) == rule
}
