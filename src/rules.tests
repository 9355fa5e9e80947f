// These tests break each rule on purpose. The mutations never do, so nothing else would notice if a
// rule were weakened or removed.
import server/saved_state
import ./state { Tenancy }

const now = Moment.epoch() + 1000h

// Ann, Bo and Cy live in flats 1, 2 and 3.
fn sample() -> State {
  var db = State {}
  db.tenancies.put("ann", Tenancy { flat: 1, since: now })
  db.tenancies.put("bo", Tenancy { flat: 2, since: now })
  db.tenancies.put("cy", Tenancy { flat: 3, since: now })
  db
}

// Returns the name of the rule that stops this edit of the sample, or "" if it's allowed.
fn broken_by(user_id: Str, make_edit: fn(edit State)) -> Text {
  before = sample()
  role = if user_id == "landlord" { landlord_rank } else { 0 }
  var after = copy before, tx = saved_state.fake_tx(user_id, now, role)
  make_edit(edit after)
  saved_state.run_rules(before, after, edit tx)
  if tx.broken_rule is some(rule) { "{rule.text()}" } else { "" }
}

test "only the landlord names someone else" {
  expect broken_by(each("ann", "landlord"), db => db.names.put("ann", "Ann")) == ""
  expect broken_by("bo", db => db.names.put("ann", "Ann")) == "only the landlord names someone else"
}

test "only the landlord moves people in and out" {
  rule = "only the landlord moves people in and out"
  expect broken_by("landlord", db => db.tenancies.remove("ann")) == ""
  expect broken_by("bo", db => db.tenancies.remove("ann")) == rule
  expect broken_by("bo", db => db.tenancies.put("bo", Tenancy { flat: 1, since: now })) == rule
}
