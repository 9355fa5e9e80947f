// These tests break each rule on purpose. The mutations never do, so nothing else would notice if a
// rule were weakened or removed.
import server/private_rows { Private }
import server/saved_state
import ../share/job { Job }
import ./periods { by_key, hours }
import ./state { Proposal, Repair, Tenancy }
import ./visit { Ending, Visit }

const for_the_landlord = "only the landlord changes the house, its tenants and its repairs"
const now = Moment.epoch()

// Ann, Bo and Cy live in flats 1, 2 and 3. The landlord has proposed 2 hours' notice to Cy.
pub fn sample() -> State {
  var db = State {}
  db.tenancies.put("ann", Tenancy { flat: 1, since: now })
  db.tenancies.put("bo", Tenancy { flat: 2, since: now })
  db.tenancies.put("cy", Tenancy { flat: 3, since: now })
  db.notices.put(3, Notice { proposal: Proposal { hours: 2, by: :landlord } })
  for flat in [1, 2] {
    db.offers.put(flat, Private("{flat}", [by_key(20, 60)].list()))
  }

  db.repairs.put("ceiling", Repair { job: Job { title: "Ceiling", flats: [1, 2], minutes: 120 } })
  db.repairs.put("tap", Repair { job: Job { title: "Tap", flats: [2] } })
  ending = Ending { cause: :withdrawn(1), by: "ann", at: now }
  db.visits.put("withdrawn", Visit { ..ceiling_visit(), ending })
  db.visits.put("visit", ceiling_visit())
  db
}

pub fn ceiling_visit() -> Visit {
  Visit {
    repair_id: "ceiling",
    title: "Ceiling",
    flats: [1, 2],
    period: hours(30, 32),
    reserved_at: now,
    is_first: true,
  }
}

// Returns the name of the rule that stops this edit of the sample, or "" if it's allowed.
pub fn broken_by(user_id: Str, make_edit: fn(edit State)) -> Text {
  broken_from(sample(), user_id, make_edit)
}

pub fn broken_from(before: State, user_id: Str, make_edit: fn(edit State)) -> Text {
  role = if user_id == "landlord" { landlord_rank } else { 0 }
  var after = copy before, tx = saved_state.fake_tx(user_id, now, role)
  make_edit(edit after)
  saved_state.run_rules(before, after, edit tx)
  if tx.broken_rule is some(rule) { "{rule.text()}" } else { "" }
}

test "only the landlord names someone else" {
  expect broken_by(each("ann", "landlord"), db => db.names.put("ann", "Ann")) == ""
  expect broken_by("bo", db => db.names.put("ann", "Ann")) == "only the landlord names someone else"
}

test "only the landlord moves people in and out" {
  rule = for_the_landlord
  expect broken_by("landlord", db => db.tenancies.remove("ann")) == ""
  expect broken_by("bo", db => db.tenancies.remove("ann")) == rule
  expect broken_by("bo", db => db.tenancies.put("bo", Tenancy { flat: 1, since: now })) == rule
}

test "the landlord can't give themselves a tenancy" {
  tenancy = Tenancy { flat: 1, since: now }
  expect broken_by("landlord", db => db.tenancies.put("di", tenancy)) == ""
  expect broken_by("landlord", db => db.tenancies.put("landlord", tenancy))
    == "nobody gives themselves a tenancy"
}

// No change can lead here, but the rules don't rely on that.
pub fn sample_with_landlord_in_flat_1() -> State {
  var db = sample()
  db.tenancies.put("landlord", Tenancy { flat: 1, since: now })
  db
}

test "only the landlord changes the house's details" {
  expect broken_by("landlord", db => { db.house.name = "Elm House" }) == ""
  expect broken_by("ann", db => { db.house.name = "Elm House" }) == for_the_landlord
}

test "only a flat's tenants offer times for it" {
  (rule, all_week) =
    ("only a flat's tenants offer times for it", Private("1", [by_key(0, 168)].list()))
  expect broken_by("ann", db => db.offers.put(1, all_week)) == ""
  expect broken_by(each("bo", "landlord", ""), db => db.offers.put(1, all_week)) == rule
  expect broken_from(sample_with_landlord_in_flat_1(), "landlord", db => db.offers.put(1, all_week))
    == rule
}

test "notice changes when one side proposes and the other accepts" {
  rule = "notice changes when one side proposes and the other accepts"
  expect broken_by("cy", db => db.notices.put(3, Notice { hours: 2 })) == ""
  expect broken_by(each("landlord", "bo"), db => db.notices.put(3, Notice { hours: 2 })) == rule
  expect broken_by("cy", db => db.notices.put(3, Notice { hours: 72 })) == rule

  forged = Notice { proposal: Proposal { hours: 2, by: :flat } }
  expect broken_by("landlord", db => db.notices.put(1, forged)) == rule
}

test "only the landlord changes repairs" {
  tap = Repair { job: Job { title: "Tap", flats: [1] } }
  expect broken_by("landlord", db => db.repairs.put("tap", tap)) == ""
  expect broken_by("ann", db => db.repairs.put("tap", tap)) == for_the_landlord
}

test "a repair's title, flats and length don't change under its visit" {
  wider = Repair { job: Job { title: "Ceiling", flats: [1, 2, 3], minutes: 120 } }
  expect broken_by("landlord", db => db.repairs.put("ceiling", wider)).contains("under its visit")
  expect broken_by("landlord", db => db.repairs.remove("ceiling")).contains("under its visit")
}
