// Periods of time, and how a flat's list of offers changes as it adds some and takes some back.
import ../share/entry { Entry }

// A period includes its start but not its end, so two that only touch don't overlap.
pub data Period { start: Moment, end: Moment } where start < end

pub data Offer { period: Period, entry: Entry }

pub fn Period.contains(self, inner: Period) -> Bool {
  claim result == (@start <= inner.start < inner.end <= @end)

  @start <= inner.start and inner.end <= @end
}

pub fn Period.overlaps(self, other: Period) -> Bool {
  claim result == (max(@start, other.start) < min(@end, other.end))

  @start < other.end and other.start < @end
}

pub spec fn Period.includes(self, moment: Moment) -> Bool { @start <= moment < @end }

// What's left of it on either side of `gap`, in order.
pub fn Period.without(self, gap: Period) -> List<Period> {
  claim every moment: Moment {
    (any part in result { part.includes(moment) })
      == (@includes(moment) and not gap.includes(moment))
  }

  var parts = List<Period>()
  if @start < gap.start {
    parts.push(Period { start: @start, end: min(@end, gap.start) })
  }

  if gap.end < @end {
    parts.push(Period { start: max(@start, gap.end), end: @end })
  }

  parts
}

// Whether `period` lies wholly inside one of the offers.
pub fn covers(offers: [Offer], period: Period) -> Bool {
  claim result == any offer in offers {
    offer.period.start <= period.start and period.end <= offer.period.end
  }

  offers.any(offer => offer.period.contains(period))
}

// Whether each offer ends by the time that the next starts, as a flat's saved offers do.
pub fn are_in_order(offers: [Offer]) -> Bool {
  claim result == in_order(offers)

  for i in 1..offers.size {
    if offers[i].period.start < offers[i - 1].period.end { return false }
  }

  true
}

// Such offers never overlap, so no moment has two ways in.
pub spec fn in_order(offers: [Offer]) -> Bool {
  every j in 0..offers.size {
    every i in 0..j { offers[i].period.end <= offers[j].period.start }
  }
}

// How someone gets in during `period`, or none if it isn't wholly inside one offer.
pub fn entry_during(offers: [Offer], period: Period) -> Entry? {
  claim (result is not none) == covers(offers, period)
  claim if result is some(entry) { is_offered(offers, period, entry) }

  // The key is never used at a moment when a tenant said that they'd be home, or the reverse.
  claim if result is some(entry) and in_order(offers) {
    every offer in offers { offer.entry == entry or not offer.period.overlaps(period) }
  }

  offers.first_where(offer => offer.period.contains(period))?.entry
}

pub spec fn is_offered(offers: [Offer], period: Period, entry: Entry) -> Bool {
  any offer in offers { offer.entry == entry and offer.period.contains(period) }
}

pub spec fn lets_in(offers: [Offer], moment: Moment, entry: Entry) -> Bool {
  any offer in offers {
    offer.entry == entry and offer.period.start <= moment < offer.period.end
  }
}

// Whether `offers` has no moment, and no use of the key, that isn't in `earlier` or `added`.
pub spec fn adds_only(earlier: [Offer], added: [Offer], offers: [Offer]) -> Bool {
  every moment: Moment {
    every entry: Entry {
      if lets_in(offers, moment, entry) {
        lets_in(earlier, moment, entry) or lets_in(added, moment, entry)
      }
    }
  }
}

// Takes `gap` out of the offers, and keeps what's on either side of it.
pub fn without(offers: [Offer], gap: Period) -> List<Offer> {
  claim every kept in result { not kept.period.overlaps(gap) }
  claim if in_order(offers) { in_order(result) }

  // Taking time back never offers any more, or changes how someone gets in.
  claim every kept in result {
    any offer in offers {
      offer.entry == kept.entry and offer.period.contains(kept.period)
    }
  }

  var kept = List<Offer>()
  for offer in offers {
    if offer.period.overlaps(gap) {
      for period in offer.period.without(gap) { kept.push(Offer { period, entry: offer.entry }) }
    } else {
      kept.push(offer)  // Most aren't cut, and this saves making a list for each.
    }
  }

  kept
}

pub fn without_all(offers: [Offer], gaps: [Period]) -> List<Offer> {
  claim if in_order(offers) { in_order(result) }
  claim every kept in result { is_offered(offers, kept.period, kept.entry) }
  claim every kept in result {
    every gap in gaps { not kept.period.overlaps(gap) }
  }

  var left = offers.list()
  for at, gap in gaps {
    invariant if in_order(offers) { in_order(left) }
    invariant every kept in left { is_offered(offers, kept.period, kept.entry) }
    invariant every kept in left {
      every done in gaps[..at] { not kept.period.overlaps(done) }
    }

    left = without(left, gap)
  }

  left
}

// The parts of these periods that are in `other`.
pub fn inside(periods: [Period], other: Period) -> List<Period> {
  claim every moment: Moment {
    (any part in result { part.includes(moment) })
      == (other.includes(moment) and any period in periods { period.includes(moment) })
  }

  periods
    .filter(it => it.overlaps(other))
    .map(it => Period { start: max(it.start, other.start), end: min(it.end, other.end) })
}

// Drops the offers that are over, so that they don't pile up. But the clock may be fast, so it
// keeps any with one of `visits` in it.
pub fn still_needed(offers: [Offer], visits: [Period], now: Moment) -> List<Offer> {
  claim every offer in result { offers.has(offer) }
  claim every offer in offers {
    result.has(offer)
      == (now < offer.period.end or any visit in visits { offer.period.contains(visit) })
  }

  claim if in_order(offers) { in_order(result) }

  var kept = List<Offer>()
  for offer in offers {
    if now < offer.period.end or visits.any(visit => offer.period.contains(visit)) {
      kept.push(offer)
    }
  }

  kept
}

// Adds an offer in place of whatever was offered for its time. It joins up with any neighbour that
// touches it and has the same way in. The result is in order of time.
pub fn with_offer(offers: [Offer], added: Offer) -> List<Offer> {
  claim any offer in result {
    offer.entry == added.entry and offer.period.contains(added.period)
  }

  claim if in_order(offers) { in_order(result) }

  // Joining up never offers a moment, or the key, that the tenant didn't.
  claim every offer in result { is_from(offers, added, offer) }

  var period = added.period, updated = List<Offer>()
  rest = without(offers, added.period)
  for at, offer in rest {
    invariant if in_order(offers) {
      in_order(updated)
        and (every done in updated { not done.period.overlaps(period) })
        and every later in at..rest.size {
          not rest[later].period.overlaps(period)
            and every done in updated { done.period.end <= rest[later].period.start }
        }
    }

    if offer.entry == added.entry and offer.period.end == period.start {
      period = Period { start: offer.period.start, end: period.end }
    } else if offer.entry == added.entry and offer.period.start == period.end {
      period = Period { start: period.start, end: offer.period.end }
    } else {
      updated.push(offer)
    }
  }

  updated.push(Offer { period, entry: added.entry })
  sorted(updated)
}

pub fn with_offers(offers: [Offer], added: [Offer]) -> List<Offer> {
  claim adds_only(offers, added, result)
  claim if in_order(offers) { in_order(result) }
  claim if added.last() is some(last) { is_offered(result, last.period, last.entry) }

  var updated = offers.list()
  for at, offer in added {
    invariant adds_only(offers, added[..at], updated)
    invariant at == 0 or is_offered(updated, added[at - 1].period, added[at - 1].entry)
    invariant if in_order(offers) { in_order(updated) }

    updated = with_offer(updated, offer)
  }

  updated
}

fn sorted(offers: [Offer]) -> List<Offer> {
  claim is_permutation(result, offers)
  claim if are_apart(offers) { in_order(result) }

  offers.sorted_by(offer => offer.period.start)
}

spec fn are_apart(offers: [Offer]) -> Bool {
  every i in 0..offers.size {
    every j in 0..offers.size { i == j or not offers[i].period.overlaps(offers[j].period) }
  }
}

// Whether every moment of `joined` was offered with its way in, either earlier or in `added`.
spec fn is_from(earlier: [Offer], added: Offer, joined: Offer) -> Bool {
  every moment: Moment {
    if joined.period.start <= moment < joined.period.end {
      if added.period.start <= moment < added.period.end {
        joined.entry == added.entry
      } else {
        any offer in earlier {
          offer.entry == joined.entry and offer.period.start <= moment < offer.period.end
        }
      }
    }
  }
}
