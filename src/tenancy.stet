// Which flat someone lives in, and which of its visits were before their time.
import ../share/flat { Flat }
import ./visit { Visit }

// The ids of the visits that had ended when someone was invited. Comparing times wouldn't tell us
// that, since the server's clock may have been wrong at either moment.
pub data Ended { off: Set<Text>, over: Set<Text> }

// `ended` is none in a tenancy from an earlier release, which has only `since` to go by.
pub data Tenancy { flat: Flat, since: Moment, ended: Ended? = none }

// `visits` has all of the house's, by id.
pub fn Tenancy.new(flat: Flat, visits: Map<Text, Visit>, now: Moment) -> Tenancy {
  claim result.flat == flat
  claim every id, visit in visits {
    if visit.flats.has(flat) { result.came_after(id, visit) == not visit.is_standing(now) }
  }

  // Whatever the clock said, they'll be told of any visit that's called off from now on.
  claim every id: Text {
    every later: Visit {
      if visits.get(id)?.ending is none and later.ending is not none {
        not result.came_after(id, later)
      }
    }
  }

  var ended = Ended { off: Set(), over: Set() }
  for id, visit in visits {
    if not visit.flats.has(flat) or visit.is_standing(now) { continue }
    if visit.ending is none { ended.over.add(id) } else { ended.off.add(id) }
  }

  Tenancy { flat, since: now, ended }
}

// Whether a visit that's now over or off was so already when they were invited.
pub fn Tenancy.came_after(self, id: Str, visit: Visit) -> Bool {
  ended = @ended else return (visit.ending?.at else visit.period.end) <= @since
  if visit.ending is none { ended.over.has(id) } else { ended.off.has(id) }
}
