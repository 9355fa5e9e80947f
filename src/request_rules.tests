// These break each rule on purpose, starting from the sample in rules.tests, in which the landlord
// has also asked flat 2 about the tap at hour 70.
import ./periods { hours }
import ./rules { ask, broken_from, close, move_out, sample }
import ./visit_rules { tap_visit }

fn sample_with_request() -> State {
  var db = sample()
  ask(edit db, "tap")
  db
}

type Sequel = reserved | closed | retitled | widened | lengthened | tenant_left

fn move_on(edit db: State, sequel: Sequel) {
  var tap = db.repairs.get("tap") else panic("it's in the sample")
  match sequel {
    :reserved => db.visits.put("new", tap_visit(24))
    :closed => tap.is_closed = true
    :retitled => tap.job.title = "Refit"
    :widened => tap.job.flats = [2, 3]
    :lengthened => tap.job.minutes = 90
    :tenant_left => move_out(edit db, "bo", 2)
  }

  db.repairs.put("tap", tap)
}

test "a request can't outlast a reservation, a change of job or a move out" {
  sequel = each(Sequel.all)
  expect broken_from(sample_with_request(), "landlord", db => move_on(edit db, sequel))
    == "a request ends with a reservation, a change of job or a move out"
  expect broken_from(sample_with_request(), "landlord", db => {
    move_on(edit db, sequel)
    db.requests.remove("tap")
  }) == ""
}

test "the time zone doesn't change while an asked time is to come" {
  var db = State {}
  ask(edit db, "tap")
  expect broken_from(db, "landlord", after => { after.house.time_zone = "Europe/Paris" })
    == "the time zone doesn't change while an asked time is to come"
}
