// These break each rule on purpose, starting from the sample in rules.tests, in which the landlord
// has also asked flat 2 about the tap at hour 70.
import server/private_rows { Private }
import ../share/answer { Answer }
import ./periods { by_key, hours }
import ./request_types { Question, Reply, Request }
import ./rules { ask, broken_from, move_out, sample }
import ./visit { Yes }
import ./visit_rules { tap_visit }

fn sample_with_request() -> State {
  var db = sample()
  ask(edit db, "tap")
  db
}

const question = Question { repair_id: "tap", request_id: "asked", period: hours(70, 71) }

fn save_reply(
  edit db: State,
  about: Question,
  answer: Answer,
  by: Str = "bo",
  at: Moment = Moment.epoch(),
) {
  db.replies.put(2, Private("2", Map.of_pairs([(about, Reply { answer, by, at })])))
}

test "only a flat's tenants answer for it, truthfully, and only what it's being asked" {
  (rule, db) =
    ("only a flat's tenants answer for it, and only what it's being asked", sample_with_request())
  expect broken_from(db, "bo", it => save_reply(edit it, question, :key)) == ""
  for other in ["ann", "landlord"] {
    expect broken_from(db, other, it => save_reply(edit it, question, :key, by: other)) == rule
  }

  expect broken_from(db, "bo", it => save_reply(edit it, question, :key, by: "al")) == rule
  expect broken_from(db, "bo", it => save_reply(edit it, question, :key, at: hours(1, 2).start))
    == rule
  for unasked in [
    Question { ..question, repair_id: "ceiling" },
    Question { ..question, request_id: "ended" },
    Question { ..question, period: hours(71, 72) },
  ] {
    expect broken_from(db, "bo", it => save_reply(edit it, unasked, :key)) == rule
  }

  var refused = copy db
  save_reply(edit refused, question, :no)
  expect broken_from(refused, "landlord", it => it.replies.remove(2)) == rule
}

test "a request starts with no answers, and its times never change" {
  rule = "a request starts with no answers, and its times never change"
  moved = Request { id: "asked", times: [hours(80, 81)] }
  expect broken_from(sample_with_request(), "landlord", it => it.requests.put("tap", moved)) == rule

  var ended = sample()
  save_reply(edit ended, question, :key)
  expect broken_from(ended, "landlord", it => ask(edit it, "tap")) == rule
}

// Bo's answer about hour 70, which he has also offered if `is_offered`.
fn sample_with_answer(answer: Answer, is_offered: Bool) -> State {
  var db = sample_with_request()
  save_reply(edit db, question, answer)
  if is_offered { db.offers.put(2, Private("2", [by_key(20, 80)].list())) }
  db
}

fn broken_by_reserving(db: State, visit: Visit) -> Text {
  broken_from(db, "landlord", it => {
    it.requests.remove(visit.repair_id)
    it.visits.put("new", visit)
  })
}

fn asked_visit() -> Visit { Visit { ..tap_visit(70), request_id: "asked" } }

test "a new visit can only use a yes to its own repair and time, from a request that hadn't ended" {
  (db, afresh) =
    (sample_with_answer(:key, false), "permission never carries over to a changed time")
  yes = Yes { flat: 2, by: "bo", at: Moment.epoch() }
  expect broken_by_reserving(db, Visit { ..asked_visit(), yeses: [yes] }) == ""
  expect broken_by_reserving(db, Visit { ..asked_visit(), yeses: [Yes { ..yes, by: "al" }] })
    == afresh
  expect broken_by_reserving(db, Visit { ..asked_visit(), period: hours(71, 72) }) == afresh
  expect broken_by_reserving(db, tap_visit(71)).contains("inside an offer from every flat")
  expect broken_by_reserving(sample_with_request(), asked_visit())
    .contains("inside an offer from every flat")

  // Nor can it pass over a yes, to get in the way that was offered.
  expect broken_by_reserving(sample_with_answer(:home, true), tap_visit(70)) == afresh

  var ended = copy db
  ended.requests.remove("tap")
  expect broken_by_reserving(ended, asked_visit()) == afresh

  ended.visits.put("new", asked_visit())
  expect broken_from(ended, "bo", it => it.replies.remove(2))
    == "a visit only stands while its time is on offer"
}

test "no time is reserved over a flat's no" {
  db = sample_with_answer(:no, true)
  expect broken_by_reserving(db, asked_visit()) == "no time is reserved over a flat's no"
  expect broken_by_reserving(db, tap_visit(71)) == ""
}

type Sequel = reserved | closed | retitled | widened | lengthened | tenant_left

fn move_on(edit db: State, sequel: Sequel) {
  var tap = db.repairs.get("tap") else panic("it's in the sample")
  match sequel {
    :reserved => db.visits.put("new", tap_visit(24))
    :closed => tap.is_closed = true
    :retitled => tap.job.title = "Refit"
    :widened => tap.job.flats = [2, 3]
    :lengthened => tap.job.minutes = 90
    :tenant_left => move_out(edit db, "bo", 2)
  }

  db.repairs.put("tap", tap)
}

test "a request can't outlast a reservation, a change of job or a move out" {
  sequel = each(Sequel.all)
  expect broken_from(sample_with_request(), "landlord", db => move_on(edit db, sequel))
    == "a request ends with a reservation, a change of job or a move out"
  expect broken_from(sample_with_request(), "landlord", db => {
    move_on(edit db, sequel)
    db.requests.remove("tap")
  }) == ""
}

test "the time zone doesn't change while an asked time is to come" {
  var db = State {}
  ask(edit db, "tap")
  expect broken_from(db, "landlord", after => { after.house.time_zone = "Europe/Paris" })
    == "the time zone doesn't change while an asked time is to come"
}
