// The rules about people, notice, repairs and offers. Each says whether a change, from `before` to
// `after`, keeps to it. `State.rules` lists them all, with those about visits and requests.
import server/saved_state { Tx }
import ../share/flat { Flat, all_flats }
import ../share/notice_hours { usual_notice }
import ./periods
import ./roles { landlord_rank }
import ./state { Notice, Side, State }
import ./visit_rules

// Whether a change is made by one of this flat's tenants. A landlord never is, even with a tenancy.
pub fn is_by_tenant(db: State, tx: Tx, flat: Flat) -> Bool {
  tx.role < landlord_rank and db.tenancies.get(tx.user_id)?.flat == flat
}

pub fn only_landlord_manages(before: State, after: State, tx: Tx) -> Bool {
  tx.role >= landlord_rank
    or (after.house == before.house
      and after.tenancies.all_changes(before.tenancies, (_, _, _) => false)
      and after.repairs.all_changes(before.repairs, (_, _, _) => false)
      and after.requests.all_changes(before.requests, (_, _, _) => false))
}

// Times are saved as instants, so another zone would show every offer and visit at another hour.
pub fn clock_is_fixed_under_offers(before: State, after: State, tx: Tx) -> Bool {
  after.house.time_zone == before.house.time_zone
    or (before.standing_visits(tx.now).is_empty()
      and all_flats.all(
        flat => visit_rules.offers_of(before, flat).all(it => it.period.end <= tx.now)
      ))
}

pub fn nobody_moves_themselves_in(before: State, after: State, tx: Tx) -> Bool {
  after.tenancies.all_changes(before.tenancies, (id, _, now) => now is none or id != tx.user_id)
}

// So nobody who has joined can be put in another flat, or taken out of theirs, except by a move
// out.
pub fn tenancies_follow_accounts(before: State, after: State, tx: Tx) -> Bool {
  after.tenancies.all_changes(before.tenancies, (id, _, now) => {
    account = tx.members.get(id)
    if now is none { account is none } else { account?.invited == true }
  })
}

// Whether someone moves out of this flat. A cancelled invitation also ends a tenancy, but takes its
// name away too, where a tenant's stays for the record.
pub fn is_move_out(before: State, after: State, flat: Flat) -> Bool {
  not after.tenancies.all_changes(before.tenancies, (id, was, now) => {
    not (was?.flat == flat and now is none and after.names.has(id))
  })
}

// Nobody is called on with the last tenant's permission, or at the short notice that they allowed.
pub fn move_out_ends_permission(before: State, after: State, tx: Tx) -> Bool {
  all_flats.all(flat => {
    not is_move_out(before, after, flat)
      or (not after.offers.has(flat)
        and not after.holds.has(flat)
        and not after.replies.has(flat)
        and after.visits_to(flat, tx.now).is_empty()
        and after.notice(flat).hours >= usual_notice
        and after.notice(flat).proposal is none)
  })
}

pub fn names_are_own(before: State, after: State, tx: Tx) -> Bool {
  tx.role >= landlord_rank or after.names.all_changes(before.names, (id, _, _) => id == tx.user_id)
}

pub fn notice_is_agreed(before: State, after: State, tx: Tx) -> Bool {
  after.notices.all_changes(before.notices, (flat, _, _) => {
    (was, now) = (before.notice(flat), after.notice(flat))
    if is_move_out(before, after, flat) { return now.hours == max(was.hours, usual_notice) }
    if tx.role >= landlord_rank { return may_change_notice(:landlord, was, now) }
    is_by_tenant(before, tx, flat) and may_change_notice(:flat, was, now)
  })
}

fn may_change_notice(side: Side, was: Notice, now: Notice) -> Bool {
  is_accepted =
    was.proposal is some(proposal) and proposal.by != side and proposal.hours == now.hours
  is_own_proposal = now.proposal is none or now.proposal?.by == side
  is_own_proposal and (now.hours == was.hours or is_accepted)
}

pub fn repairs_match_visits(before: State, after: State, tx: Tx) -> Bool {
  after.repairs.all_changes(before.repairs, (id, old_repair, new_repair) => {
    if old_repair is none or old_repair?.job == new_repair?.job { return true }
    after.standing_visits(tx.now).all((_, visit) => {
      visit.repair_id != id or (new_repair is some(repair) and visit.is_for(repair.job))
    })
  })
}

// `landlord_reserves_whole_job` has the other half, which is that a closed repair gets no new
// visit.
pub fn closing_leaves_no_visit(before: State, after: State, tx: Tx) -> Bool {
  after.repairs.all_changes(before.repairs, (id, old_repair, new_repair) => {
    is_closing = old_repair?.is_closed == false and new_repair?.is_closed == true
    if not is_closing { return true }
    after.standing_visits(tx.now).all((_, visit) => visit.repair_id != id)
  })
}

// The landlord clears a flat's offers when someone moves out, and can't touch them otherwise.
pub fn offers_are_own(before: State, after: State, tx: Tx) -> Bool {
  after.offers.all_changes(before.offers, (flat, _, offers) => {
    is_by_tenant(before, tx, flat) or (offers is none and is_move_out(before, after, flat))
  })
}

pub fn holds_are_own(before: State, after: State, tx: Tx) -> Bool {
  after.holds.all_changes(before.holds, (flat, _, held) => {
    is_by_tenant(before, tx, flat) or (held is none and is_move_out(before, after, flat))
  })
}

pub fn offers_are_in_order(db: State) -> Bool {
  claim result == db.is_valid()

  all_flats.all(flat => periods.are_in_order(visit_rules.offers_of(db, flat)))
}
