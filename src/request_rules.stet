// The rules about requests. Each says whether a change, from `before` to `after`, keeps to it.
import server/saved_state { Tx }
import ../share/flat { all_flats }
import ./rules { is_move_out }
import ./state { State }
import ./visit_rules { all_new_visits }

// So an answer is only ever used for the job that was asked about, by those who were asked.
pub fn requests_end_when_overtaken(before: State, after: State) -> Bool {
  ends_with_edit = after.repairs.all_changes(before.repairs, (id, old_repair, new_repair) => {
    (some(was), some(now)) = (old_repair, new_repair) else return not after.requests.has(id)
    not after.requests.has(id)
      or (was.is_closed == now.is_closed
        and was.job.title == now.job.title
        and was.job.flats == now.job.flats
        and was.job.minutes == now.job.minutes)
  })

  ends_with_edit
    and all_new_visits(before, after, (_, visit) => not after.requests.has(visit.repair_id))
    and all_flats.all(
      flat => not is_move_out(before, after, flat) or after.requests_to(flat).is_empty()
    )
}

pub fn clock_is_fixed_under_requests(before: State, after: State, tx: Tx) -> Bool {
  after.house.time_zone == before.house.time_zone or not before.has_asked_time_to_come(tx.now)
}
