// A tenant answers for their flat about a time that the landlord has asked about.
import calls
import server/backend { Tx, User }
import ../share/answer { Answer }
import ./access
import ./news
import ./offers
import ./request { Question, Reply }
import ./state { State }
import ./periods

// `index` is the time's place in the request. Those never change, however old the tenant's screen
// is.
export mutation give(
  user: User,
  edit db: State,
  edit tx: Tx,
  repair_id: Text,
  request_id: Text,
  index: Int,
  answer: Answer,
) {
  viewer = access.viewer(db, user)
  flat = viewer.own_flat()
  request = access.request(db, viewer, repair_id, request_id)
  period = request.times.get(index) else fail calls.not_found()
  if not db.notice(flat).allows(period, tx.now) {
    fail calls.invalid("It's too late to answer, since that time is inside your flat's notice.")
  }

  var replies = access.replies(db, viewer, flat), offered = access.offers(db, viewer, flat)
  replies[Question { repair_id, request_id, period }] = Reply { answer, by: tx.user_id, at: tx.now }
  if answer is :no {
    visits = db.visits_to(flat, tx.now).values().map(visit => visit.period)
    offered = periods.without_except(offered, period, visits)
  }

  earlier = copy db
  offers.replace(edit db, edit tx, flat, offered, access.keys_lent(db, viewer, flat), replies)
  news.tell_of_answer(earlier, db, edit tx, repair_id)
}
