// The landlord's request that a repair's flats answer about some times.
import ./periods { Period }

// Its times never change. Asking again makes another request, with a new id.
pub data Request { id: Text, times: List<Period> }

pub fn Request.has_passed(self, now: Moment) -> Bool {
  claim result == every period in @times { period.end <= now }

  @times.all(period => period.end <= now)
}
