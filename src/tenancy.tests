import ./periods { hours }
import ./rules { ceiling_visit }
import ./visit { Ending }

test "a tenancy from an earlier release goes by the time of its invitation" {
  (before, since, after) = (hours(31, 33).start, hours(33, 35).start, hours(35, 37).start)
  tenancy = Tenancy { flat: 1, since }
  expect tenancy.came_after("visit", ceiling_visit())
  expect not tenancy.came_after("visit", Visit { ..ceiling_visit(), period: hours(33, 35) })
  for at in [before, after] {
    off = Visit { ..ceiling_visit(), ending: Ending { cause: :cancelled, by: "landlord", at } }
    expect tenancy.came_after("visit", off) == (at == before)
  }
}
