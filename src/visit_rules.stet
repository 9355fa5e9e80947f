// The rules about visits. Each says whether a change, from `before` to `after`, keeps to it.
import server/private_rows
import server/saved_state { Tx }
import ../share/entry { Entry }
import ../share/flat { Flat }
import ./past_visits
import ./periods { Offer, covers }
import ./permission
import ./request_rules { reply_to }
import ./request_types { Question, Replies }
import ./roles { landlord_rank }
import ./rules { is_by_tenant, is_move_out }
import ./state { State }
import ./visit { Addition, Visit, Yes }

// ## Reserving a visit

pub fn landlord_reserves_whole_job(before: State, after: State, tx: Tx) -> Bool {
  all_new_visits(before, after, (_, visit) => {
    tx.role >= landlord_rank
      and after.repairs.get(visit.repair_id) is some(repair)
      and not repair.is_closed
      and visit.is_for(repair.job)
  })
}

pub fn notice_is_given(before: State, after: State, tx: Tx) -> Bool {
  all_new_visits(before, after, (_, visit) => {
    visit.reserved_at == tx.now
      and visit.additions.is_empty()
      and visit.flats.all(flat => visit.period.start - tx.now >= before.notice(flat).duration())
  })
}

pub fn nothing_clashes(before: State, after: State, tx: Tx) -> Bool {
  all_new_visits(before, after, (id, visit) => {
    after.standing_visits(tx.now)
      .all((other_id, other) => other_id == id or not clash(visit, other))
  })
}

pub fn clash(one: Visit, other: Visit) -> Bool {
  shares_flat = one.flats.any(flat => other.flats.has(flat))
  one.repair_id == other.repair_id or (shares_flat and one.period.overlaps(other.period))
}

pub proof fn clash_is_mutual() {
  claim every one: Visit {
    every other: Visit { clash(one, other) == clash(other, one) }
  }
}

pub fn permission_starts_afresh(before: State, after: State) -> Bool {
  all_new_visits(before, after, (_, visit) => {
    visit.request_id == before.request_about(visit.repair_id, visit.period)
      and visit.yeses.all(yes => was_given(before, visit, yes))
      and (not visit.is_first or before.visit_count(visit.repair_id) == 0)
  })
}

// Whether the flat said this yes when it was asked about the visit's very repair and time.
fn was_given(db: State, visit: Visit, yes: Yes) -> Bool {
  reply = reply_to(db, yes.flat, visit) else return false
  reply.answer is not :no and reply.by == yes.by and reply.at == yes.at
}

pub fn all_new_visits(before: State, after: State, rule: fn(Text, Visit) -> Bool) -> Bool {
  after.visits.all_changes(before.visits, (id, old_visit, new_visit) => {
    if old_visit is none and new_visit is some(visit) { rule(id, visit) } else { true }
  })
}

// ## Staying inside the offers
// This takes two rules, since it can be broken by saving a visit or by changing a flat's offers.
// A hold only counts for the second, so it never lets a new visit in. A yes counts
// for both, and `permission_starts_afresh` keeps one from an ended request out of the first.

pub fn starts_inside_offers(before: State, after: State) -> Bool {
  all_new_visits(before, after, (_, visit) => {
    visit.flats.all(flat => {
      covers(offers_of(after, flat), visit.period)
        or visit.entry_by_yes(replies_of(after, flat)) is not none
    })
  })
}

pub fn stays_inside_offers(before: State, after: State, tx: Tx) -> Bool {
  after.offers.all_changes(before.offers, (flat, _, _) => admits_all(after, flat, tx.now))
    and after.holds.all_changes(before.holds, (flat, _, _) => admits_all(after, flat, tx.now))
    and after.replies.all_changes(before.replies, (flat, _, _) => admits_all(after, flat, tx.now))
}

fn admits_all(db: State, flat: Flat, now: Moment) -> Bool {
  claim result == every id: Text {
    if db.visits.row(id) is some(visit) and visit.is_standing(now) and visit.flats.has(flat) {
      db.admits(flat, id, visit)
    }
  }

  db.visits_to(flat, now).all((id, visit) => admits(db, flat, id, visit))
}

pub fn admits(db: State, flat: Flat, id: Str, visit: Visit) -> Bool {
  claim result == db.admits(flat, id, visit)

  yes = if visit.request_id is none { none } else { visit.entry_by_yes(replies_of(db, flat)) }
  permission.admits(offers_of(db, flat), held_entry(db, flat, id), yes, visit.period)
}

fn held_entry(db: State, flat: Flat, visit_id: Str) -> Entry? {
  claim result == db.hold(flat, visit_id)?.entry

  stored = try db.holds.get(flat)
  saved = stored.read(private_rows.read_as(stored.owner)) else panic("its owner can read it")
  saved.holds.get(visit_id)?.entry
}

pub fn replies_of(db: State, flat: Flat) -> Replies {
  claim every question: Question { result.get(question) == db.reply(flat, question) }

  stored = db.replies.get(flat) else return Map()
  stored.read(private_rows.read_as(stored.owner)) else panic("its owner can read it")
}

pub fn offers_of(db: State, flat: Flat) -> List<Offer> {
  claim result == db.offered(flat)

  stored = db.offers.get(flat) else return []
  stored.read(private_rows.read_as(stored.owner)) else panic("its owner can read it")
}

// ## Once it's reserved

pub fn time_is_fixed(before: State, after: State) -> Bool {
  after.visits.all_changes(before.visits, (_, old_visit, new_visit) => {
    was = old_visit else return true
    now = new_visit else return false
    Visit { flats, additions, yeses, ending, stays_over, .. } = now
    now == Visit { ..was, flats, additions, yeses, ending, stays_over }
      and was.flats.all(flat => flats.has(flat))
  })
}

// Adding flats changes nothing else about a visit, and the record says which they were.
pub fn landlord_adds_flats(before: State, after: State, tx: Tx) -> Bool {
  after.visits.all_changes(before.visits, (_, old_visit, new_visit) => {
    (some(was), some(now)) = (old_visit, new_visit) else return true
    if now.flats == was.flats { return now.additions == was.additions }
    additions = was.additions + [Addition { flats: was.lacks(now.flats), at: tx.now }].list()
    tx.role >= landlord_rank
      and now == Visit { ..was, flats: now.flats, additions }
      and after.repairs.get(now.repair_id) is some(repair)
      and now.is_for(repair.job)
  })
}

pub fn added_flats_allow_it(before: State, after: State, tx: Tx) -> Bool {
  after.visits.all_changes(before.visits, (id, old_visit, new_visit) => {
    (some(was), some(now)) = (old_visit, new_visit) else return true
    was.lacks(now.flats).all(flat => {
      covers(offers_of(after, flat), now.period)
        and now.period.start - tx.now >= before.notice(flat).duration()
        and after.visits_to(flat, tx.now)
          .all((other_id, other) => other_id == id or not other.period.overlaps(now.period))
    })
  })
}

// A visit is only marked as over once it is, or that would be a way to call it off in silence.
pub fn stays_off(before: State, after: State, tx: Tx) -> Bool {
  after.visits.all_changes(before.visits, (_, old_visit, new_visit) => {
    if old_visit is some(was) and not was.is_standing(tx.now) {
      was.can_stand() and new_visit == some(Visit { ..was, stays_over: true })
    } else {
      new_visit?.stays_over != true
    }
  })
}

// A yes is recorded under the name of whoever gave it, and stays in the record.
pub fn yeses_are_own(before: State, after: State, tx: Tx) -> Bool {
  after.visits.all_changes(before.visits, (_, old_visit, new_visit) => {
    (some(was), some(now)) = (old_visit, new_visit) else return true
    is_own = now.yeses.all(yes => {
      was.yeses.has(yes)
        or (is_by_tenant(before, tx, yes.flat) and yes.by == tx.user_id and yes.at == tx.now)
    })

    is_own and was.yeses.all(yes => now.yeses.has(yes))
  })
}

pub fn endings_are_own(before: State, after: State, tx: Tx) -> Bool {
  after.visits.all_changes(before.visits, (_, _, new_visit) => {
    visit = new_visit else return true
    ending = visit.ending else return true
    if ending.by != tx.user_id or ending.at != tx.now { return false }
    match ending.cause {
      :withdrawn(flat) => visit.flats.has(flat) and is_by_tenant(before, tx, flat)
      :tenant_left => visit.flats.any(flat => is_move_out(before, after, flat))
      :cancelled | :time_changed => tx.role >= landlord_rank
    }
  })
}

// ## Once it's over

// The rules above leave a visit alone once its time has gone by, but the clock may be set back.
pub fn nothing_unsound_comes_back(after: State, tx: Tx) -> Bool {
  after.revivable_visits(tx.now).all((id, visit) => past_visits.is_sound(after, id, visit))
}

pub fn nothing_edited_comes_back(before: State, after: State, tx: Tx) -> Bool {
  after.repairs.all_changes(before.repairs, (id, old_repair, new_repair) => {
    old_repair?.job == new_repair?.job
      or after.revivable_visits(tx.now).all((_, visit) => visit.repair_id != id)
  })
}
