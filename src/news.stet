// Decides who's told about the repairs, visits, requests and flats that concern them. outbox.stet
// then sends their mail.
import server/saved_state { Tx }
import server/store
import ../share/flat { Flat, all_flats }
import ./access
import ./house_clock { HouseClock }
import ./outbox { Topic }
import ./progress
import ./request_types { Request }
import ./roles { landlord_rank }
import ./rules { is_move_out }
import ./state { Repair, State }
import ./visit { Visit }

// This runs as part of every change, so no mutation can reserve a visit, add a flat to it or call
// it off in silence.
pub fn queue_for_change(before: State, after: State, edit tx: Tx) {
  each_change(before.repairs, after.repairs, (id, old_repair, new_repair) => {
    newly_needed = all_flats.filter(flat => needs(new_repair, flat) and not needs(old_repair, flat))
    if not newly_needed.is_empty() {
      // Flats that are added to a visit have a mail of their own, which covers the whole edit.
      if after.visits_for(id, tx.now).is_empty() { tell(after, edit tx, newly_needed, :repair(id)) }
    } else if old_repair is not none and old_repair?.job != new_repair?.job {
      for visit_id, visit in after.visits_for(id, tx.now) {
        tell(after, edit tx, visit.flats, :new_details(visit_id))
      }
    }
  })

  each_change(before.visits, after.visits, (id, old_visit, new_visit) => {
    if new_visit is some(visit) { tell_of_visit(before, after, edit tx, id, old_visit, visit) }
  })

  each_change(before.requests, after.requests, (repair_id, old_request, new_request) => {
    if new_request is some(request) and after.repairs.get(repair_id) is some(repair) {
      tell(after, edit tx, repair.job.flats, :request(request.id))
    } else if old_request is some(request) {
      tell_of_end(before, after, edit tx, repair_id, request)
    }
  })

  // Apart from a move out, which never shortens it, the rules only allow a change that's accepted.
  for flat in all_flats {
    (from, to) = (before.notice(flat).hours, after.notice(flat).hours)
    if from != to and not is_move_out(before, after, flat) {
      tell(after, edit tx, [flat], :new_notice(flat, from, to))
    }
  }
}

// Calls `act` with the id, old row and new row of each that this change added, edited or removed.
// The store has no loop over those, but `all_changes` goes through them all while it's told true.
fn each_change<Row: Copy + Owned + Equal, By: store.Indexes<Text, Row>>(
  before: store.Table<Text, Row, store.InMemory, By>,
  after: store.Table<Text, Row, store.InMemory, By>,
  act: fn(Text, Row?, Row?),
) {
  _ = after.all_changes(before, (id, old_row, new_row) => {
    act(id, old_row, new_row)
    true
  })
}

fn tell_of_visit(
  before: State,
  after: State,
  edit tx: Tx,
  id: Str,
  old_visit: Visit?,
  visit: Visit,
) {
  if old_visit is some(was) and was.flats != visit.flats {
    added = was.lacks(visit.flats)
    has_new_details = details(before, visit.repair_id) != details(after, visit.repair_id)
    tell(after, edit tx, added, :visit(id))
    tell(after, edit tx, was.flats, :added_flats(id, added, has_new_details))
  } else if old_visit.map(it => it.status(tx.now)) != some(visit.status(tx.now)) {
    tell(after, edit tx, visit.flats, :visit(id))
  }
}

fn details(db: State, repair_id: Str) -> (Text, Text) {
  job = db.repairs.get(repair_id)?.job else panic("a repair is never removed")
  (job.worker, job.note)
}

// It's about the job as it was asked, since an edit may have taken a flat off it. A reservation has
// a mail of its own.
fn tell_of_end(before: State, after: State, edit tx: Tx, repair_id: Str, request: Request) {
  is_reserved = after.visit_count(repair_id) != before.visit_count(repair_id)
  if is_reserved or request.has_passed(tx.now) { return }
  job = before.repairs.get(repair_id)?.job else panic("a repair is never removed")
  clock = HouseClock(before.house)
  times = request.times.map(period => clock.slot(period).text())
  for flat in job.flats {
    tell(after, edit tx, [flat], :request_ended(flat, job.title, copy times))
  }
}

fn needs(repair: Repair?, flat: Flat) -> Bool {
  repair is some(it) and not it.is_closed and it.job.flats.has(flat)
}

pub fn tell_of_new_way_in(db: State, edit tx: Tx, flat: Flat, visit_id: Str) {
  tell(db, edit tx, [flat], :visit(visit_id))
}

// Tells the landlord if an answer has made a time ready, or has left every time with a no. It looks
// at every flat as they would, so it gives nothing back to the tenant who answered.
pub fn tell_of_answer(before: State, after: State, edit tx: Tx, repair_id: Str) {
  landlord = tx.members.list().items.first_where(it => it.role >= landlord_rank) else return
  viewer = access.reader_of_mail(after, landlord) else return
  was = progress.of(before, viewer, repair_id, tx.now) else return
  now = progress.of(after, viewer, repair_id, tx.now) else return
  is_newly_ready = now.times.any(it => it.is_ready and not was.is_ready(it.slot))
  if is_newly_ready or (now.has_only_noes() and not was.has_only_noes()) {
    tell(after, edit tx, [], :answers(repair_id, now.request_id))
  }
}

// A repeated invitation may change no row, so `queue_for_change` can't do this.
pub fn tell_of_invitation(db: State, edit tx: Tx, flat: Flat, name: Str, email: Str) {
  tell(db, edit tx, [flat], :invitation(flat, name, email))
}

// Tells these flats' tenants, and for most topics the landlord, apart from whoever made the change.
// Someone who hasn't accepted their invitation is left out, since their address may be mistyped.
fn tell(db: State, edit tx: Tx, flats: [Flat], topic: Topic) {
  for member in tx.members.list().items {
    is_concerned = if member.role >= landlord_rank {
      topic is :repair(_) | :visit(_) | :answers(_, _) | :new_notice(_, _, _)
    } else {
      flats.any(flat => db.lives_in(member.id, flat))
    }

    if is_concerned and not member.invited and member.id != tx.user_id {
      outbox.add(edit tx, member.id, topic)
    }
  }
}
