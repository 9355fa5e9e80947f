// Finds the times that suit every flat that a repair needs.
import ../share/flat { Flat }
import ../share/slot { step }
import ./door { Door }
import ./periods { Period, covers }

// Every period of this length that could be reserved, in order. They start on the half hour.
pub fn openings(doors: [Door], length: Duration, now: Moment) -> List<Period> {
  require length > 0s
  claim every period in result { period.end - period.start == length }
  claim every period in result {
    every door in doors { door.obstacle(period, now) is none }
  }

  // Nobody is ever called on at a time that they didn't offer or say yes to.
  claim every period in result {
    every door in doors { covers(door.offers, period) or door.yeses.has(period) }
  }

  // The first flat has to agree too, so its offers and yeses are the only places to look.
  first = doors.first() else return []
  var found = List<Period>()
  for offer in first.offers {
    var start = offer.period.start
    while offer.period.end - start >= length {
      period = Period { start, end: start + length }
      if doors.all(door => door.obstacle(period, now) is none) { found.push(period) }
      start += 1m * step
    }
  }

  for period in first.yeses {
    is_new = period.end - period.start == length and not found.has(period)
    if is_new and doors.all(door => door.obstacle(period, now) is none) {
      found.insert(found.partition_point(it => it.start < period.start), period)
    }
  }

  found
}

// A time that would work if just one more flat offered it.
pub data NearMiss { flat: Flat, period: Period }

// The first near miss for each flat that has one, so that the landlord knows whom to ask, and what.
// No flat is asked about any part of a time that `declined` gives for it.
pub fn near_misses(
  doors: [Door],
  length: Duration,
  now: Moment,
  declined: fn(Flat) -> List<Period>,
) -> List<NearMiss> {
  require length > 0s

  doors.filter_map(door => {
    (others, noes) = (doors.filter(other => other.flat != door.flat), declined(door.flat))
    period = try openings(others, length, now).first_where(it => {
      door.obstacle(it, now) == some(:not_offered) and not noes.any(no => no.overlaps(it))
    })

    NearMiss { flat: door.flat, period }
  })
}
