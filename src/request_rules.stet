// The rules about requests. Each says whether a change, from `before` to `after`, keeps to it.
import server/saved_state { Tx }
import ../share/flat { Flat, all_flats }
import ./request_types { Question, Reply }
import ./rules { is_by_tenant, is_move_out }
import ./state { State }
import ./visit { Visit }
import ./visit_rules { all_new_visits, replies_of }

// An answer is saved under whoever gave it. The landlord only clears them, at a move out.
pub fn replies_are_own(before: State, after: State, tx: Tx) -> Bool {
  after.replies.all_changes(before.replies, (flat, _, stored) => {
    if stored is none and is_move_out(before, after, flat) { return true }
    earlier = replies_of(before, flat)
    is_by_tenant(before, tx, flat) and replies_of(after, flat).all((question, reply) => {
      earlier.get(question) == reply
        or (reply.by == tx.user_id and reply.at == tx.now and before.is_asking(question))
    })
  })
}

pub fn requests_start_afresh(before: State, after: State) -> Bool {
  after.requests.all_changes(before.requests, (_, old_request, new_request) => {
    id = new_request?.id else return true
    old_request?.id != id
      and all_flats.all(flat => replies_of(after, flat).all((it, _) => it.request_id != id))
  })
}

pub fn noes_are_heeded(before: State, after: State) -> Bool {
  all_new_visits(before, after, (_, visit) => {
    visit.flats.all(flat => reply_to(before, flat, visit)?.answer != some(:no))
  })
}

// What a flat had said, if it was being asked about a new visit's repair and time.
pub fn reply_to(before: State, flat: Flat, visit: Visit) -> Reply? {
  request_id = try before.request_about(visit.repair_id, visit.period)
  question = Question { repair_id: visit.repair_id, request_id, period: visit.period }
  copy replies_of(before, flat).get(question)
}

// So an answer is only ever used for the job that was asked about, by those who were asked.
pub fn requests_end_when_overtaken(before: State, after: State) -> Bool {
  ends_with_edit = after.repairs.all_changes(before.repairs, (id, old_repair, new_repair) => {
    was = old_repair else return true
    not after.requests.has(id)
      or (new_repair is some(now)
        and was.is_closed == now.is_closed
        and was.job.title == now.job.title
        and was.job.flats == now.job.flats
        and was.job.minutes == now.job.minutes)
  })

  ends_with_edit
    and all_new_visits(before, after, (_, visit) => not after.requests.has(visit.repair_id))
    and all_flats.all(
      flat => not is_move_out(before, after, flat) or after.requests_to(flat).is_empty()
    )
}

pub fn clock_is_fixed_under_requests(before: State, after: State, tx: Tx) -> Bool {
  after.house.time_zone == before.house.time_zone or not before.has_asked_time_to_come(tx.now)
}
