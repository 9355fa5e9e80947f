// These tests break each rule on purpose. The mutations never do, so nothing else would notice if a
// rule were weakened or removed.
import server/members
import server/password_reset
import server/private_rows { Private }
import server/saved_state
import ../share/job { Job }
import ./holds { Hold, SavedHolds }
import ./periods { Offer, by_key, home, hours }
import ./request_types { Replies, Request }
import ./state { Proposal, Repair }
import ./tenancy { Tenancy }
import ./visit { Ending, Visit }

const for_the_landlord = "only the landlord changes the house, its tenants and its repairs"
const now = Moment.epoch()

// Ann, Bo and Cy live in flats 1, 2 and 3. Ann has agreed to 12 hours' notice, and the landlord has
// proposed 2 to Cy.
pub fn sample() -> State {
  var db = State {}
  for index, name in ["ann", "bo", "cy"] {
    db.tenancies.put(name, Tenancy { flat: index + 1, since: now })
    db.names.put(name, name)
  }

  db.notices.put(1, Notice { hours: 12 })
  db.notices.put(3, Notice { proposal: Proposal { hours: 2, by: :landlord } })
  for flat in [1, 2] {
    db.offers.put(flat, Private("{flat}", [by_key(20, 60)].list()))
  }

  db.repairs.put("ceiling", Repair { job: Job { title: "Ceiling", flats: [1, 2], minutes: 120 } })
  db.repairs.put("tap", Repair { job: Job { title: "Tap", flats: [2] } })
  ending = Ending { cause: :withdrawn(1), by: "ann", at: now }
  db.visits.put("withdrawn", Visit { ..ceiling_visit(), ending })
  db.visits.put("visit", ceiling_visit())
  db
}

pub fn ceiling_visit() -> Visit {
  Visit {
    repair_id: "ceiling",
    title: "Ceiling",
    flats: [1, 2],
    period: hours(30, 32),
    reserved_at: now,
    is_first: true,
  }
}

// Returns the name of the rule that stops this edit of the sample, or "" if it's allowed.
pub fn broken_by(user_id: Str, make_edit: fn(edit State)) -> Text {
  broken_from(sample(), user_id, make_edit)
}

pub fn broken_from(before: State, user_id: Str, make_edit: fn(edit State)) -> Text {
  role = if user_id == "landlord" { landlord_rank } else { 0 }
  var after = copy before, tx = saved_state.fake_tx(user_id, now, role)
  make_edit(edit after)
  first_broken(before, after, edit tx)
}

fn first_broken(before: State, after: State, edit tx: Tx) -> Text {
  saved_state.run_rules(before, after, edit tx)
  if tx.broken_rule is some(rule) { "{rule.text()}" } else { "" }
}

test "only the landlord names someone else" {
  expect broken_by(each("ann", "landlord"), db => db.names.put("ann", "Ann")) == ""
  expect broken_by("bo", db => db.names.put("ann", "Ann")) == "only the landlord names someone else"
}

test "only the landlord moves people in and out" {
  rule = for_the_landlord
  expect broken_by("landlord", db => move_out(edit db, "ann", 1)) == ""
  expect broken_by("bo", db => db.tenancies.remove("ann")) == rule
  expect broken_by("bo", db => db.tenancies.put("bo", Tenancy { flat: 1, since: now })) == rule
}

test "the landlord can't give themselves a tenancy" {
  tenancy = Tenancy { flat: 1, since: now }
  expect broken_by("landlord", db => db.tenancies.put("landlord", tenancy))
    == "nobody gives themselves a tenancy"
}

test "a tenancy starts with an invitation, and ends with its account" {
  rule = "a tenancy starts with an invitation, and ends with its account"
  var tx = saved_state.fake_tx("landlord", now, landlord_rank)
  di = password_reset.invite(edit tx, "di@example.com", members.allowed_by_app(), state.database)
  var invited = sample()
  invited.tenancies.put(di.id, Tenancy { flat: 1, since: now })
  expect first_broken(sample(), invited, edit tx) == ""
  expect first_broken(invited, sample(), edit tx) == rule
  expect broken_by("landlord", db => db.tenancies.put("ann", Tenancy { flat: 3, since: now }))
    == rule
}

// All that has to happen when someone moves out.
pub fn move_out(edit db: State, id: Str, flat: Flat) {
  db.tenancies.remove(id)
  db.offers.remove(flat)
  db.notices.put(flat, Notice {})
  visits = db.visits_to(flat, now)
  db.call_off(visits, Ending { cause: :tenant_left, by: "landlord", at: now })
}

type Leftover = offers | lent_key | answers | visit | short_notice | proposal

test "a move out leaves none of the last tenant's permission behind" {
  expect broken_by("landlord", db => move_out(edit db, "ann", 1)) == ""
  broken = broken_by("landlord", db => {
    move_out(edit db, "ann", 1)
    match each(Leftover.offers, :lent_key, :answers, :visit, :short_notice, :proposal) {
      :offers => { db.offers = sample().offers }
      :lent_key => lend_key(edit db, "visit")
      :answers => db.replies.put(1, Private("1", Replies()))
      :visit => { db.visits = sample().visits }
      :short_notice => db.notices.put(1, Notice { hours: 12 })
      :proposal => db.notices.put(1, Notice { proposal: Proposal { hours: 1, by: :flat } })
    }
  })

  expect broken == "a move out ends the flat's offers, its visits and a short notice"
}

test "the landlord only raises a notice, clears offers or blames a move out when there is one" {
  expect broken_by("landlord", db => db.notices.put(1, Notice {})).contains("the other accepts")
  expect broken_by("landlord", db => db.offers.remove(2)).contains("tenants offer times")

  // Cy's flat has no part in the ceiling, or in Ann's notice.
  blamed = Visit {
    ..ceiling_visit(),
    ending: Ending { cause: :tenant_left, by: "landlord", at: now },
  }

  expect broken_as_cy_leaves(db => db.visits.put("visit", blamed))
    .contains("only the landlord cancels")
  expect broken_as_cy_leaves(db => db.notices.put(1, Notice {})).contains("the other accepts")
  expect broken_as_cy_leaves(db => db.notices.put(3, Notice { hours: 48 }))
    .contains("the other accepts")
}

fn broken_as_cy_leaves(make_edit: fn(edit State)) -> Text {
  broken_by("landlord", db => {
    move_out(edit db, "cy", 3)
    make_edit(edit db)
  })
}

// No change can lead here, but the rules don't rely on that.
pub fn sample_with_landlord_in_flat_1() -> State {
  var db = sample()
  db.tenancies.put("landlord", Tenancy { flat: 1, since: now })
  db
}

test "only the landlord changes the house's details" {
  expect broken_by("landlord", db => { db.house.name = "Elm House" }) == ""
  expect broken_by("ann", db => { db.house.name = "Elm House" }) == for_the_landlord
}

test "the time zone doesn't change while a time is on offer" {
  expect broken_from(State {}, "landlord", db => { db.house.time_zone = "Europe/Paris" }) == ""
  expect broken_by("landlord", db => { db.house.time_zone = "Europe/Paris" })
    == "the time zone doesn't change while a time is on offer"
}

test "only a flat's tenants offer times for it" {
  (rule, all_week) =
    ("only a flat's tenants offer times for it", Private("1", [by_key(0, 168)].list()))
  expect broken_by("ann", db => db.offers.put(1, all_week)) == ""
  expect broken_by(each("bo", "landlord", ""), db => db.offers.put(1, all_week)) == rule
  expect broken_from(sample_with_landlord_in_flat_1(), "landlord", db => db.offers.put(1, all_week))
    == rule
}

pub fn lend_key(edit db: State, visit_id: Str) {
  db.holds.put(1, Private("1", SavedHolds {
    holds: Map.of_pairs([(Text(visit_id), Hold { entry: :key, lent: :hours([]) })]),
  }))
}

test "only a flat's tenants lend its key" {
  expect broken_by("ann", db => lend_key(edit db, "visit")) == ""
  expect broken_by(each("bo", "landlord", ""), db => lend_key(edit db, "visit"))
    == "only a flat's tenants lend its key, or hold its hours for a visit"
}

test "a flat's offers are in order, and never overlap" {
  expect broken_by_offering([home(20, 40), by_key(40, 60)]) == ""
  for offers in [
    [home(20, 41), by_key(40, 60)],
    [home(20, 60), home(20, 60)],
    [by_key(40, 60), home(20, 40)],
  ] {
    expect broken_by_offering(offers) == "a flat's offers are in order, and never overlap"
  }
}

fn broken_by_offering(offers: [Offer]) -> Text {
  broken_by("cy", db => db.offers.put(3, Private("3", offers.list())))
}

test "notice changes when one side proposes and the other accepts" {
  rule = "notice changes when one side proposes and the other accepts"
  expect broken_by("cy", db => db.notices.put(3, Notice { hours: 2 })) == ""
  expect broken_by(each("landlord", "bo"), db => db.notices.put(3, Notice { hours: 2 })) == rule
  expect broken_by("cy", db => db.notices.put(3, Notice { hours: 72 })) == rule

  forged = Notice { proposal: Proposal { hours: 2, by: :flat } }
  expect broken_by("landlord", db => db.notices.put(2, forged)) == rule
}

test "only the landlord changes repairs" {
  tap = Repair { job: Job { title: "Tap", flats: [1] } }
  expect broken_by("landlord", db => db.repairs.put("tap", tap)) == ""
  expect broken_by("ann", db => db.repairs.put("tap", tap)) == for_the_landlord
}

pub fn ask(edit db: State, repair_id: Str) {
  db.requests.put(repair_id, Request { id: "asked", times: [hours(70, 71)] })
}

test "only the landlord asks about a time" {
  expect broken_by("landlord", db => ask(edit db, "ceiling")) == ""
  expect broken_by("ann", db => ask(edit db, "ceiling")) == for_the_landlord
}

test "a repair's title, flats and length stay those of its visit" {
  wider = Repair { job: Job { title: "Ceiling", flats: [1, 2, 3], minutes: 120 } }
  expect broken_by("landlord", db => db.repairs.put("ceiling", wider))
    .contains("those of its visit")
  expect broken_by("landlord", db => db.repairs.remove("ceiling")).contains("those of its visit")
}

test "a repair isn't closed while it has a visit to come" {
  expect broken_by("landlord", db => close(edit db, "tap")) == ""
  expect broken_by("landlord", db => close(edit db, "ceiling"))
    == "a repair isn't closed while it has a visit to come"
}

pub fn close(edit db: State, id: Str) {
  _ = db.repairs.update(id, repair => { repair.is_closed = true })
}
