// Periods of time, and how a flat's list of offers changes as it adds some and takes some back.
import ../share/entry { Entry }

// A period includes its start but not its end, so two that only touch don't overlap.
pub data Period { start: Moment, end: Moment } where start < end

pub data Offer { period: Period, entry: Entry }

pub fn Period.contains(self, inner: Period) -> Bool {
  claim result == (@start <= inner.start < inner.end <= @end)

  @start <= inner.start and inner.end <= @end
}

pub fn Period.overlaps(self, other: Period) -> Bool {
  claim result == (max(@start, other.start) < min(@end, other.end))

  @start < other.end and other.start < @end
}

// Whether `period` lies wholly inside one of the offers.
pub fn covers(offers: [Offer], period: Period) -> Bool {
  claim result == any offer in offers {
    offer.period.start <= period.start and period.end <= offer.period.end
  }

  offers.any(offer => offer.period.contains(period))
}

// How someone gets in during `period`, or none if it isn't wholly inside one offer.
pub fn entry_during(offers: [Offer], period: Period) -> Entry? {
  offers.first_where(offer => offer.period.contains(period))?.entry
}

// Takes `gap` out of the offers, and keeps what's on either side of it.
pub fn without(offers: [Offer], gap: Period) -> List<Offer> {
  claim every kept in result { not kept.period.overlaps(gap) }

  // Taking time back never offers any more, or changes how someone gets in.
  claim every kept in result {
    any offer in offers {
      offer.entry == kept.entry and offer.period.contains(kept.period)
    }
  }

  var kept = List<Offer>()
  for offer in offers {
    Period { start, end } = offer.period
    if start < gap.start {
      kept.push(Offer { period: Period { start, end: min(end, gap.start) }, entry: offer.entry })
    }

    if gap.end < end {
      kept.push(Offer { period: Period { start: max(start, gap.end), end }, entry: offer.entry })
    }
  }

  kept
}

// Adds an offer in place of whatever was offered for its time. It joins up with any neighbour that
// touches it and has the same way in. The result is in order of time.
pub fn with_offer(offers: [Offer], added: Offer) -> List<Offer> {
  claim any offer in result {
    offer.entry == added.entry and offer.period.contains(added.period)
  }

  // Joining up never offers a moment, or the key, that the tenant didn't.
  claim every offer in result { is_from(offers, added, offer) }

  var period = added.period, updated = List<Offer>()
  for offer in without(offers, added.period) {
    if offer.entry == added.entry and offer.period.end == period.start {
      period = Period { start: offer.period.start, end: period.end }
    } else if offer.entry == added.entry and offer.period.start == period.end {
      period = Period { start: period.start, end: offer.period.end }
    } else {
      updated.push(offer)
    }
  }

  updated.push(Offer { period, entry: added.entry })
  updated.sorted_by(offer => offer.period.start)
}

// Whether every moment of `joined` was offered with its way in, either earlier or in `added`.
spec fn is_from(earlier: [Offer], added: Offer, joined: Offer) -> Bool {
  every moment: Moment {
    if joined.period.start <= moment < joined.period.end {
      if added.period.start <= moment < added.period.end {
        joined.entry == added.entry
      } else {
        any offer in earlier {
          offer.entry == joined.entry and offer.period.start <= moment < offer.period.end
        }
      }
    }
  }
}
