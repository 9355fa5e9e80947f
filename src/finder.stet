// Finds the times that suit every flat that a repair needs.
import ../share/flat { Flat }
import ../share/slot { step }
import ./periods { Offer, Period, covers }

// All that decides when someone can get into one flat. `busy` has its other visits, and `noes` the
// times that it has said no to for this repair.
pub data Door {
  flat: Flat,
  offers: List<Offer>,
  notice: Duration,
  busy: List<Period>,
  noes: List<Period> = [],
}

pub type Obstacle = too_soon | taken | declined | not_offered

// Returns why a visit that's reserved `now` can't be in this period, or none if it can. It's only
// `:not_offered` if an offer is all that's missing.
pub fn Door.obstacle(self, period: Period, now: Moment) -> Obstacle? {
  claim (result is none)
    == (period.start - now >= @notice
      and not @noes.has(period)
      and covers(@offers, period)
      and every other in @busy { other.end <= period.start or period.end <= other.start })

  if period.start - now < @notice { return :too_soon }
  if @busy.any(other => other.overlaps(period)) { return :taken }
  if @noes.has(period) { return :declined }
  if not covers(@offers, period) { return :not_offered }
  none
}

// Every period of this length that could be reserved, in order. They start on the half hour.
pub fn openings(doors: [Door], length: Duration, now: Moment) -> List<Period> {
  require length > 0s
  claim every period in result { period.end - period.start == length }
  claim every period in result {
    every door in doors { door.obstacle(period, now) is none }
  }

  // Nobody is ever called on at a time that they didn't offer.
  claim every period in result {
    every door in doors { covers(door.offers, period) }
  }

  // A visit has to be inside one of the first flat's offers, so those are the only places to look.
  first = doors.first() else return []
  var found = List<Period>()
  for offer in first.offers {
    var start = offer.period.start
    while offer.period.end - start >= length {
      period = Period { start, end: start + length }
      if doors.all(door => door.obstacle(period, now) is none) { found.push(period) }
      start += 1m * step
    }
  }

  found
}

// A time that would work if just one more flat offered it.
pub data NearMiss { flat: Flat, period: Period }

// The first near miss for each flat that has one, so that the landlord knows whom to ask, and what.
// No flat is asked about any part of a time that `declined` gives for it.
pub fn near_misses(
  doors: [Door],
  length: Duration,
  now: Moment,
  declined: fn(Flat) -> List<Period>,
) -> List<NearMiss> {
  require length > 0s

  doors.filter_map(door => {
    (others, noes) = (doors.filter(other => other.flat != door.flat), declined(door.flat))
    period = try openings(others, length, now).first_where(it => {
      door.obstacle(it, now) == some(:not_offered) and not noes.any(no => no.overlaps(it))
    })

    NearMiss { flat: door.flat, period }
  })
}
