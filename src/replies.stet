// A tenant answers for their flat about a time that the landlord has asked about. Their `Answer`
// is saved as a `Reply`, which adds who gave it and when. answers.stet says why that file's name
// and this one's have to stay.
import calls
import server/backend { Tx, User }
import ../share/answer { Answer }
import ../share/flat { Flat }
import ./access
import ./news
import ./past_visits
import ./permission_specs { allows_no_more, is_own_change, stays_out }
import ./request_types { Question, Reply }
import ./roles { landlord_rank }
import ./saved_permission
import ./state { State }
import ./periods { Period }

// `index` is the time's place in the request. Those never change, however old the tenant's screen
// is.
export mutation give(
  user: User,
  edit db: State,
  edit tx: Tx,
  repair_id: Text,
  request_id: Text,
  index: Int,
  answer: Answer,
) {
  // The rules would all hold if every answer were refused. Nothing of a neighbour's comes into
  // this.
  claim succeeds == may_answer(old db, user, repair_id, request_id, index, tx.now)
  claim if succeeds {
    db.tenancies.row(user.id) is some(own)
      and db.requests.row(repair_id)?.times.get(index) is some(asked)
      and db.answer(own.flat, repair_id, asked) == some(answer)
      and (every question: Question {
        question == Question { repair_id, request_id, period: asked }
          or db.reply(own.flat, question) is none
          or db.reply(own.flat, question) == (old db).reply(own.flat, question)
      })
      and if answer is :no {
        is_off_offer(old db, db, own.flat, asked)
      } else {
        has_same_offers(old db, db, own.flat, tx.now)
      }
  }

  // After a no, the flat has no yes that would let a new visit into any of those hours.
  claim every other_id: Text {
    every other: Period {
      if succeeds
          and answer is :no
          and db.tenancies.row(user.id) is some(own)
          and db.requests.row(repair_id)?.times.get(index) is some(asked)
          and other.overlaps(asked) {
        db.answer(own.flat, other_id, other) is none | some(:no)
      }
    }
  }

  // Nor can a switch of the way in give them back, for a visit that's in them now or later.
  claim if succeeds
      and answer is :no
      and db.tenancies.row(user.id) is some(own)
      and db.requests.row(repair_id)?.times.get(index) is some(asked) {
    stays_out(db, own.flat, asked)
  }

  // No answer, not even a yes, gives a switch any more hours to put on offer.
  claim if succeeds and db.tenancies.row(user.id) is some(own) {
    allows_no_more(old db, db, own.flat)
  }

  // The proofs of the rules go by these two.
  claim if succeeds and db.tenancies.row(user.id) is some(own) {
    is_own_change(old db, db, own.flat, tx.now)
  }

  claim if succeeds and past_visits.all_could_go_ahead(old db) {
    past_visits.coming_are_sound(db, tx.now)
  }

  viewer = access.viewer(db, user)
  flat = viewer.own_flat()
  request = access.request(db, viewer, repair_id, request_id)
  period = request.times.get(index) else fail calls.not_found()
  if not db.notice(flat).allows(period, tx.now) {
    fail calls.invalid("It's too late to answer, since that time is inside your flat's notice.")
  }

  var allowed = access.permission(db, viewer, flat)
  question = Question { repair_id, request_id, period }
  allowed.answer(db, question, Reply { answer, by: tx.user_id, at: tx.now }, tx.now)
  earlier = copy db
  saved_permission.save(edit db, edit tx, allowed)
  news.tell_of_answer(earlier, db, edit tx, repair_id)
}

spec fn may_answer(
  db: State,
  user: User,
  repair_id: Str,
  request_id: Str,
  index: Int,
  now: Moment,
) -> Bool {
  user.role < landlord_rank
    and db.tenancies.row(user.id) is some(own)
    and db.repairs.row(repair_id) is some(repair)
    and repair.job.flats.has(own.flat)
    and db.requests.row(repair_id) is some(request)
    and request.id == request_id
    and 0 <= index < request.times.size
    and request.times[index].start - now >= db.notice(own.flat).duration()
}

// Apart from those that are over, which any change may drop.
spec fn has_same_offers(before: State, after: State, flat: Flat, now: Moment) -> Bool {
  (every offer in after.offered(flat) { before.offered(flat).has(offer) })
    and every offer in before.offered(flat) {
      offer.period.end <= now or after.offered(flat).has(offer)
    }
}

// Whether nothing new is on offer, and no moment of `gap` is.
spec fn is_off_offer(before: State, after: State, flat: Flat, gap: Period) -> Bool {
  every kept in after.offered(flat) {
    periods.is_offered(before.offered(flat), kept.period, kept.entry)
      and not kept.period.overlaps(gap)
  }
}
