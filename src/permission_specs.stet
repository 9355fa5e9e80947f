// The terms in which mutations claim what they do to a flat's permission. These read the saved rows
// for themselves, so that a mistake in permission.stet can't change a claim along with the code.
import ../share/flat { Flat }
import ./periods { Period }
import ./request_types { Question }
import ./state { State }
import ./visit { Visit }

// Whether no other flat's rows have changed, and this one lets in each visit that it has to come.
pub spec fn is_own_change(before: State, after: State, flat: Flat, now: Moment) -> Bool {
  after.offers.differs_only_at(before.offers, flat)
    and after.holds.differs_only_at(before.holds, flat)
    and after.replies.differs_only_at(before.replies, flat)
    and after.visits.has_same_origin(before.visits)
    and (every other: Flat {
      every id: Text {
        every visit: Visit {
          other == flat or after.admits(other, id, visit) == before.admits(other, id, visit)
        }
      }
    })
    and every id: Text {
      if after.visits.row(id) is some(visit) and visit.is_standing(now) and visit.flats.has(flat) {
        after.admits(flat, id, visit)
      }
    }
}

// Whether the flat lets nobody in during `gap`, and has allowed nothing new.
pub spec fn is_taken_out(before: State, after: State, flat: Flat, gap: Period) -> Bool {
  (every kept in after.offered(flat) {
    not kept.period.overlaps(gap)
      and periods.is_offered(before.offered(flat), kept.period, kept.entry)
  })
    and (every id: Text {
      if after.hold(flat, id) is some(hold) {
        before.hold(flat, id) == some(hold)
          and before.visits.row(id) is some(visit)
          and not visit.period.overlaps(gap)
      }
    })
    and adds_no_answer(before, after, flat)
    and every question: Question {
      if after.reply(flat, question) is some(reply) and question.period.overlaps(gap) {
        reply.answer is :no
      }
    }
}

// Whether no part of `gap` is on offer, and no switch of the way in could put it back.
pub spec fn stays_out(db: State, flat: Flat, gap: Period) -> Bool {
  every moment: Moment { not (gap.includes(moment) and db.has_offered(flat, moment)) }
}

pub spec fn allows_no_more(before: State, after: State, flat: Flat) -> Bool {
  every moment: Moment {
    if after.has_offered(flat, moment) { before.has_offered(flat, moment) }
  }
}

pub spec fn adds_no_answer(before: State, after: State, flat: Flat) -> Bool {
  every question: Question {
    if after.reply(flat, question) is some(reply) { before.reply(flat, question) == some(reply) }
  }
}

pub spec fn adds_no_hold(before: State, after: State, flat: Flat, visit_id: Str) -> Bool {
  if after.hold(flat, visit_id) is some(hold) { before.hold(flat, visit_id) == some(hold) }
}
