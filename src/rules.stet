// The rules about people, notice, repairs and offers. Each says whether a change, from `before` to
// `after`, keeps to it. `State.rules` lists them all, with those in visit_rules.stet.
import server/saved_state { Tx }
import ../share/flat { Flat }
import ../share/notice_hours { usual_notice }
import ./roles { landlord_rank }
import ./state { Notice, Side, State }

// Whether a change is made by one of this flat's tenants. A landlord never is, even with a tenancy.
pub fn is_by_tenant(db: State, tx: Tx, flat: Flat) -> Bool {
  tx.role < landlord_rank and db.tenancies.get(tx.user_id)?.flat == flat
}

pub fn only_landlord_manages(before: State, after: State, tx: Tx) -> Bool {
  tx.role >= landlord_rank
    or (after.house == before.house
      and after.tenancies.all_changes(before.tenancies, (_, _, _) => false)
      and after.repairs.all_changes(before.repairs, (_, _, _) => false))
}

pub fn nobody_moves_themselves_in(before: State, after: State, tx: Tx) -> Bool {
  after.tenancies.all_changes(before.tenancies, (id, _, now) => now is none or id != tx.user_id)
}

pub fn names_are_own(before: State, after: State, tx: Tx) -> Bool {
  tx.role >= landlord_rank or after.names.all_changes(before.names, (id, _, _) => id == tx.user_id)
}

pub fn notice_is_agreed(before: State, after: State, tx: Tx) -> Bool {
  after.notices.all_changes(before.notices, (flat, _, _) => {
    (was, now) = (before.notice(flat), after.notice(flat))
    if tx.role >= landlord_rank { return may_change_notice(:landlord, was, now) }
    is_by_tenant(before, tx, flat) and may_change_notice(:flat, was, now)
  })
}

// The landlord alone can put a short notice back up to the usual one, as when someone moves out.
fn may_change_notice(side: Side, was: Notice, now: Notice) -> Bool {
  is_accepted =
    was.proposal is some(proposal) and proposal.by != side and proposal.hours == now.hours
  is_reset = side is :landlord and was.hours < now.hours and now.hours == usual_notice
  is_own_proposal = now.proposal is none or now.proposal?.by == side
  is_own_proposal and (now.hours == was.hours or is_accepted or is_reset)
}

pub fn repairs_match_visits(before: State, after: State, tx: Tx) -> Bool {
  after.repairs.all_changes(before.repairs, (id, old_repair, new_repair) => {
    if old_repair is none or old_repair?.job == new_repair?.job { return true }
    after.standing_visits(tx.now).all((_, visit) => {
      visit.repair_id != id or (new_repair is some(repair) and visit.is_for(repair.job))
    })
  })
}

// The landlord can clear a flat's offers, as when someone moves out, but never add to them.
pub fn offers_are_own(before: State, after: State, tx: Tx) -> Bool {
  after.offers.all_changes(before.offers, (flat, _, offers) => {
    is_by_tenant(before, tx, flat) or (offers is none and tx.role >= landlord_rank)
  })
}
