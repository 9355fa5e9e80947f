// The rules that every change has to pass, whichever mutation made it. If one is broken, nothing is
// saved. The mutations check first, so that they can say what's wrong in the person's own terms.
import server/saved_state { Tx }
import ../share/notice_hours { usual_notice }
import ./roles { landlord_rank }
import ./state { Notice, Side, State }

pub fn about_people(before: State, after: State, edit tx: Tx) {
  is_landlord = tx.role >= landlord_rank

  only_own_name = after.names.all_changes(before.names, (id, _, _) => id == tx.user_id)
  tx.guard_rule("only the landlord names someone else", is_landlord or only_own_name)

  same_tenants = after.tenancies.all_changes(before.tenancies, (_, _, _) => false)
  tx.guard_rule("only the landlord moves people in and out", is_landlord or same_tenants)

  same_house = after.house == before.house
  tx.guard_rule("only the landlord changes the house's details", is_landlord or same_house)
}

pub fn about_notice(before: State, after: State, edit tx: Tx) {
  is_agreed = after.notices.all_changes(before.notices, (flat, _, _) => {
    (was, now) = (before.notice(flat), after.notice(flat))
    if tx.role >= landlord_rank { return may_change_notice(:landlord, was, now) }
    before.lives_in(tx.user_id, flat) and may_change_notice(:flat, was, now)
  })

  tx.guard_rule("notice changes when one side proposes and the other accepts", is_agreed)
}

fn may_change_notice(side: Side, was: Notice, now: Notice) -> Bool {
  is_accepted =
    was.proposal is some(proposal) and proposal.by != side and proposal.hours == now.hours
  is_reset = side is :landlord and was.hours < now.hours and now.hours == usual_notice
  is_own_proposal = now.proposal is none or now.proposal?.by == side
  is_own_proposal and (now.hours == was.hours or is_accepted or is_reset)
}

pub fn about_repairs(before: State, after: State, edit tx: Tx) {
  same_repairs = after.repairs.all_changes(before.repairs, (_, _, _) => false)
  tx.guard_rule("only the landlord changes repairs", tx.role >= landlord_rank or same_repairs)

  keeps_job = after.repairs.all_changes(before.repairs, (id, _, new_repair) => {
    after.standing_visits(tx.now).all((_, visit) => {
      visit.repair_id != id or (new_repair is some(repair) and visit.is_for(repair.job))
    })
  })

  tx.guard_rule("a repair's title, flats and length don't change under its visit", keeps_job)
}

pub fn about_offers(before: State, after: State, edit tx: Tx) {
  // The landlord can clear a flat's offers, as when someone moves out, but never add to them.
  only_own_offers = after.offers.all_changes(before.offers, (flat, _, offers) => {
    before.lives_in(tx.user_id, flat) or (offers is none and tx.role >= landlord_rank)
  })

  tx.guard_rule("only a flat's tenants offer times for it", only_own_offers)
}
