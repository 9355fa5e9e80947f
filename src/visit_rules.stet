// The rules about visits. Like those in rules.stet, every change has to pass them.
import server/private_rows
import server/saved_state { Tx }
import ../share/flat { Flat }
import ./periods { Offer, covers }
import ./roles { landlord_rank }
import ./state { State }
import ./visit { Visit }

pub fn about_reserving(before: State, after: State, edit tx: Tx) {
  by_landlord = all_new_visits(before, after, (_, _) => tx.role >= landlord_rank)
  tx.guard_rule("only the landlord reserves a visit", by_landlord)

  is_whole_job = all_new_visits(before, after, (_, visit) => {
    after.repairs.get(visit.repair_id) is some(repair) and visit.is_for(repair.job)
  })

  tx.guard_rule("a visit is as long as its repair, and needs the same flats", is_whole_job)

  has_notice = all_new_visits(before, after, (_, visit) => {
    visit.flats.all(flat => visit.period.start - tx.now >= before.notice(flat).duration())
  })

  tx.guard_rule("nobody gets less notice than was agreed", has_notice)

  is_alone = all_new_visits(before, after, (id, visit) => {
    after.standing_visits(tx.now)
      .all((other_id, other) => other_id == id or not clash(visit, other))
  })

  tx.guard_rule("no flat has two visits at once, and no repair has two to come", is_alone)

  starts_afresh = all_new_visits(before, after, (_, visit) => {
    visit.yeses.is_empty() and (not visit.is_first or before.visit_count(visit.repair_id) == 0)
  })

  tx.guard_rule("permission never carries over to a changed time", starts_afresh)
}

// This takes two rules, since it can be broken by saving a visit or by changing a flat's offers.
pub fn about_staying_inside_offers(before: State, after: State, edit tx: Tx) {
  is_offered = all_new_visits(before, after, (_, visit) => {
    visit.flats.all(flat => covers(offers_of(after, flat), visit.period))
  })

  tx.guard_rule("a visit is reserved inside an offer from every flat it needs", is_offered)

  stays_offered = after.offers.all_changes(before.offers, (flat, _, _) => {
    after.visits_to(flat, tx.now).all((_, visit) => covers(offers_of(after, flat), visit.period))
  })

  tx.guard_rule("a visit only stands while its time is on offer", stays_offered)
}

pub fn about_answers(before: State, after: State, edit tx: Tx) {
  is_fixed = after.visits.all_changes(before.visits, (_, old_visit, new_visit) => {
    was = old_visit else return true
    new_visit is some(now) and now == Visit { ..was, yeses: now.yeses, ending: now.ending }
  })

  tx.guard_rule("a visit's time and flats never change", is_fixed)

  stays_off = after.visits.all_old_rows(before.visits, visit => visit.is_standing(tx.now))
  tx.guard_rule("a visit that's off or over stays that way", stays_off)

  only_own_yes = after.visits.all_changes(before.visits, (_, old_visit, new_visit) => {
    (some(was), some(now)) = (old_visit, new_visit) else return true
    now.yeses.all(yes => was.yeses.has(yes) or before.lives_in(tx.user_id, yes.flat))
  })

  tx.guard_rule("only a flat's tenants say yes for it", only_own_yes)

  may_call_off = after.visits.all_changes(before.visits, (_, _, new_visit) => {
    visit = new_visit else return true
    ending = visit.ending else return true
    if ending.cause is :withdrawn(flat) {
      return visit.flats.has(flat) and before.lives_in(tx.user_id, flat)
    }

    tx.role >= landlord_rank
  })

  tx.guard_rule(
    "a tenant withdraws for their own flat, and only the landlord cancels",
    may_call_off,
  )
}

fn all_new_visits(before: State, after: State, rule: fn(Text, Visit) -> Bool) -> Bool {
  after.visits.all_changes(before.visits, (id, old_visit, new_visit) => {
    if old_visit is none and new_visit is some(visit) { rule(id, visit) } else { true }
  })
}

fn clash(one: Visit, other: Visit) -> Bool {
  shares_flat = one.flats.any(flat => other.flats.has(flat))
  one.repair_id == other.repair_id or (shares_flat and one.period.overlaps(other.period))
}

fn offers_of(db: State, flat: Flat) -> List<Offer> {
  stored = db.offers.get(flat) else return []
  stored.read(private_rows.read_as(stored.owner)) else panic("its owner can read it")
}
