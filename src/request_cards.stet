// Requests as people are shown them.
import server/backend { Now, User }
import ../share/answer { Answer }
import ../share/job { Job }
import ../share/slot { Slot }
import ./access { Viewer }
import ./house_clock { HouseClock }
import ./roles { landlord_rank }
import ./state { State }

// The answer is the reader's own flat's, and `may_answer` only goes by that flat's notice.
pub data AskedTime { slot: Slot, answer: Answer?, may_answer: Bool, has_passed: Bool }

pub data RequestCard { key id: Text, repair_id: Text, job: Job, times: List<AskedTime> }

// The requests that a tenant's flat is asked, until their times have passed. The landlord has none.
export query mine(user: User, db: State, now: Now) -> List<RequestCard> {
  claim succeeds == access.is_in_house(db, user)
  claim if succeeds {
    every card in result {
      db.requests.row(card.repair_id)?.id == card.id
        and db.repairs.row(card.repair_id)?.job == card.job
        and access.is_concerned(db, user, card.job.flats)
    }
  }

  // Nobody's flat is asked without their being shown the request.
  claim every id: Text {
    if user.role < landlord_rank
        and db.requests.row(id) is some(request)
        and not request.has_passed(now)
        and db.repairs.row(id) is some(repair)
        and access.is_concerned(db, user, repair.job.flats) {
      succeeds and any card in result { card.repair_id == id }
    }
  }

  cards(db, access.viewer(db, user), now)
}

pub fn cards(db: State, viewer: Viewer, now: Moment) -> List<RequestCard> {
  claim every card in result {
    db.requests.row(card.repair_id)?.id == card.id
      and db.repairs.row(card.repair_id)?.job == card.job
      and viewer.is_among(card.job.flats)
  }

  // The proof of `mine` goes by this.
  claim every id: Text {
    if viewer.tenancy is some(own)
        and db.requests.row(id) is some(request)
        and not request.has_passed(now)
        and db.repairs.row(id) is some(repair)
        and repair.job.flats.has(own.flat) {
      any card in result { card.repair_id == id }
    }
  }

  // A card has each asked time, with the flat's own answer.
  claim every card in result {
    viewer.tenancy is some(own)
      and db.requests.row(card.repair_id) is some(request)
      and card.times.size == request.times.size
      and every i in 0..request.times.size {
        card.times[i].answer == db.answer(own.flat, card.repair_id, request.times[i])
          and card.times[i].has_passed == (request.times[i].end <= now)
      }
  }

  flat = viewer.tenancy?.flat else return []
  (clock, replies) = (HouseClock(db.house), access.replies(db, viewer, flat))
  (requests, notice) = (db.requests.all().to_map(), db.notice(flat))
  access.repairs(db, viewer).filter_map((repair_id, repair) => {
    request = try requests.get(repair_id)
    if request.has_passed(now) { return none }
    times = request.times.map(period => AskedTime {
      slot: clock.slot(period),
      answer: request.answer(replies, repair_id, period),
      may_answer: notice.allows(period, now),
      has_passed: period.end <= now,
    })

    RequestCard { id: request.id, repair_id, job: repair.job, times }
  })
}
