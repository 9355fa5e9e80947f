// What a flat has allowed, and each way that its tenants change that.
//
// - Its offers let in any visit that lies wholly inside one.
// - "Use the key instead", or a no to some of a visit's hours, holds them for that visit alone.
//   They come out of the offers, and a Hold is saved in their place. A new visit needs an offer, so
//   no other can use those hours, and there's nothing to undo when that one's called off.
// - A yes to an asked time is for one visit too. It leaves the offers as they are, and outranks
//   them for as long as it's there.
//
// A mutation gets a Permission from access.permission, makes one of the changes below, and hands it
// to saved_permission.stet, which also clears it at a move out.
import ../share/entry { Entry }
import ../share/flat { Flat }
import ./holds { Hold, Holds }
import ./periods { Offer, Period, adds_only, covers, in_order, is_offered }
import ./request_types { Question, Replies, Reply }
import ./state { State }
import ./visit { Visit }

pub data Permission { flat: Flat, offers: List<Offer>, holds: Holds, replies: Replies }

// ## What it lets in

// How a visit that's been reserved gets into the flat, or none if it doesn't.
pub fn Permission.way_in(self, id: Str, visit: Visit) -> Entry? {
  entry_for(@offers, @holds.get(id)?.entry, visit.entry_by_yes(@replies), visit.period)
}

pub fn Permission.admits(self, id: Str, visit: Visit) -> Bool { @way_in(id, visit) is not none }

// The hours that are on offer only to the visit that's in them. `visits` has the flat's, by id.
pub fn Permission.held_hours(self, visits: Map<Text, Visit>) -> List<Offer> {
  visits
    .filter_map((id, visit) => Offer {
      period: visit.period,
      entry: visit.entry_by_yes(@replies) else try @holds.get(id)?.entry,
    })
    .flat_map(held => not_on_offer(@offers, held))
}

// Any part of the visit that the flat has offered with the same way in is just an ordinary offer.
fn not_on_offer(offers: [Offer], held: Offer) -> List<Offer> {
  same = offers.filter(it => it.entry == held.entry and it.period.overlaps(held.period))
  periods.without_all([held], same.map(it => it.period))
}

// Whether a flat lets in a visit that's been reserved for `period`. `held` is its Hold's way in,
// and `yes` is its yes's. The rules and claims read those for themselves, and so call these two.
pub fn admits(offers: [Offer], held: Entry?, yes: Entry?, period: Period) -> Bool {
  // The rules and the code both call this, so only this claim would notice a mistake in it.
  claim result
    == (yes is not none
      or covers(offers, period)
      or (held is some(entry)
        and every offer in offers { offer.entry == entry or not offer.period.overlaps(period) }))

  yes is not none
    or covers(offers, period)
    or (held is not none
      and not offers.any(offer => offer.entry != held and offer.period.overlaps(period)))
}

// How that visit gets in, or none if it doesn't.
pub fn entry_for(offers: [Offer], held: Entry?, yes: Entry?, period: Period) -> Entry? {
  if yes is not none { return yes }
  if periods.entry_during(offers, period) is some(entry) { return entry }
  if admits(offers, held, yes, period) { held } else { none }
}

// ## How it changes
// These only read `db` for its visits and requests.

// Each takes the place of whatever was offered for its time.
pub fn Permission.add_offers(edit self, db: State, added: [Offer]) {
  claim @flat == old @flat and identical(@holds, old @holds) and @adds_no_answer_to(old self)
  claim adds_only(old @offers, added, @offers)
  claim if in_order(old @offers) { in_order(@offers) }
  claim if added.last() is some(last) { is_offered(@offers, last.period, last.entry) }
  claim every id: Text {
    if db.visits.row(id) is some(visit)
        and visit.can_stand()
        and visit.entry_by_yes(@replies) is some(said) {
      every offer in added {
        offer.entry == said or not offer.period.overlaps(visit.period)
      }
    }
  }

  // The other way in ends a visit's yes. The offers that it outranked mustn't step in for the rest.
  overruled = db.reserved_questions().filter(question => {
    @replies.get(question)?.answer.entry() is some(said)
      and added.any(offer => offer.entry != said and offer.period.overlaps(question.period))
  })

  @replies.retain((question, _) => not overruled.has(question))
  left = periods.without_all(@offers, overruled.map(question => question.period))
  @offers = periods.with_offers(left, added)
}

// The key is for this visit alone. So is being home, apart from the hours that are on ordinary
// offer, or were until the key was lent.
pub fn Permission.switch_way_in(edit self, id: Str, visit: Visit, entry: Entry) {
  claim @flat == old @flat and @adds_no_answer_to(old self) and visit.entry_by_yes(@replies) is none
  claim @holds.get(id)?.entry == entry
  claim every other: Text { other == id or @holds.get(other) == (old @holds).get(other) }
  claim adds_only(old @offers, [Offer { period: visit.period, entry }], @offers)
  claim if in_order(old @offers) { in_order(@offers) }
  claim every offer in @offers {
    if offer.period.contains(visit.period) { offer.entry == entry }
  }

  claim if entry is :key {
    every offer in @offers { not offer.period.overlaps(visit.period) }
  }

  claim every moment: Moment {
    if @offers_or_lends(id, visit, moment) { (old self).offers_or_lends(id, visit, moment) }
  }

  own_hours = periods.inside(@offers.map(it => it.period), visit.period)
    + holds.lent_hours(@holds, @flat, id, visit)
  @offers = periods.without(@offers, visit.period)
  if entry is :home {
    @offers = periods.with_offers(@offers, own_hours.map(period => Offer { period, entry }))
  }

  // Any offer that's now around the visit has the new way in.
  prove every offer in @offers {
    if offer.period.contains(visit.period) {
      periods.lets_in(@offers, visit.period.start, offer.entry) and offer.entry == entry
    }
  }

  @holds[id] = Hold { entry, lent: :hours(if entry is :key { own_hours } else { [] }) }
  if visit.question() is some(question) { @replies.swap_remove(question) }
}

// Ends all of it for `gap`, so that saving it withdraws from any visit that needs some of that.
pub fn Permission.take_out(edit self, db: State, gap: Period, now: Moment) {
  claim @flat == old @flat and @adds_no_answer_to(old self)
  claim every kept in @offers {
    not kept.period.overlaps(gap) and is_offered(old @offers, kept.period, kept.entry)
  }

  claim every id: Text {
    if @holds.get(id) is some(hold) {
      (old @holds).get(id) == some(hold)
        and db.visits.row(id) is some(visit)
        and not visit.period.overlaps(gap)
    }
  }

  claim every question: Question {
    if @replies.get(question) is some(reply) and question.period.overlaps(gap) {
      reply.answer is :no
    }
  }

  @offers = periods.without(@offers, gap)
  @holds.retain((id, _) => db.visits.get(id) is some(visit) and not visit.period.overlaps(gap))

  // A visit that's only partly in the gap is withdrawn from as a whole.
  withdrawn = db.visits_to(@flat, now).values().map(it => it.period).filter(it => it.overlaps(gap))
  @replies.retain((question, reply) => {
    reply.answer is :no
      or not (question.period.overlaps(gap) or withdrawn.any(it => question.period.overlaps(it)))
  })
}

// A yes changes nothing else.
pub fn Permission.answer(edit self, db: State, question: Question, reply: Reply, now: Moment) {
  if reply.answer is :no { @refuse(db, question.period, now) }
  @replies[question] = reply
}

// A no lets no new visit into `gap`, but calls off none that's there already.
fn Permission.refuse(edit self, db: State, gap: Period, now: Moment) {
  @holds = @holds_after_no(db, gap, now)
  @offers = periods.without(@offers, gap)

  // An earlier yes to another repair would still let a new visit into those hours.
  @replies.retain((question, reply) => {
    reply.answer is :no or not question.period.overlaps(gap) or not db.is_asking(question)
  })
}

// Each visit in `gap` is held with the way in that it had, and no switch gives those hours back.
fn Permission.holds_after_no(self, db: State, gap: Period, now: Moment) -> Holds {
  claim every id: Text {
    if db.visits.row(id) is some(visit)
        and visit.is_standing(now)
        and visit.flats.has(@flat)
        and visit.period.overlaps(gap) {
      result.get(id) is some(hold) and every moment: Moment {
        not (gap.includes(moment) and hold.has_lent(@flat, visit, moment))
      }
    }
  }

  claim every id: Text {
    every moment: Moment {
      if result.get(id) is some(hold)
          and db.visits.row(id) is some(visit)
          and hold.has_lent(@flat, visit, moment) {
        @holds.get(id) is some(was) and was.has_lent(@flat, visit, moment)
      }
    }
  }

  var held = copy @holds
  for id, visit in db.visits_to(@flat, now) {
    if not visit.period.overlaps(gap) { continue }
    entry = @way_in(id, visit) else panic("the rules keep a visit inside an offer")
    lent = holds.lent_hours(held, @flat, id, visit).flat_map(it => it.without(gap))
    held[id] = Hold { entry, lent: :hours(lent) }
  }

  held
}

// ## What those claims go by

spec fn Permission.adds_no_answer_to(self, earlier: Permission) -> Bool {
  every question: Question {
    if @replies.get(question) is some(reply) { earlier.replies.get(question) == some(reply) }
  }
}

// Whether the moment is on ordinary offer, or was until the key was lent for this visit.
spec fn Permission.offers_or_lends(self, id: Str, visit: Visit, moment: Moment) -> Bool {
  (any offer in @offers { offer.period.includes(moment) })
    or (@holds.get(id) is some(hold) and hold.has_lent(@flat, visit, moment))
}
