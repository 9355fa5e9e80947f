// Emails people about the repairs, visits, requests and flats that concern them. A job only names
// who and what, and its mail is written as it's sent. So one that's held up never says that a visit
// is on when it's off, and never reaches someone who has moved out.
import error
import json { Json }
import logging
import smtp
import server/jobs
import server/mail
import server/members { Member }
import server/saved_state { Tx }
import ../share/flat { Flat, all_flats }
import ../share/notice_hours { NoticeHours }
import ./access { Viewer }
import ./house_clock { HouseClock }
import ./letters { Letter }
import ./mail_settings { Mailer }
import ./progress
import ./request { Request }
import ./request_cards
import ./roles { landlord_rank }
import ./rules { is_move_out }
import ./state { database, Repair, State }
import ./visit { Visit }
import ./visit_card { VisitCard }

// The last three hold their own facts, which may have left the State by the time that they're sent.
type Topic =
  | repair(Text)
  | visit(Text)
  | new_details(visit_id: Text)
  | added_flats(visit_id: Text, flats: List<Flat>, has_new_details: Bool)
  | request(request_id: Text)
  | answers(repair_id: Text, request_id: Text)
  | invitation(flat: Flat, name: Text, email: Text)
  | new_notice(flat: Flat, from: NoticeHours, to: NoticeHours)
  | request_ended(flat: Flat, title: Text, times: List<Text>)

Topic is Json { is_saved = true }

data Item { to: Text, topic: Topic }
Item is Json { is_saved = true }

data Outbox {}

Outbox is jobs.Queue {
  name = "news"
  Value = Item
}

// This runs as part of every change, so no mutation can reserve a visit, add a flat to it or call
// it off in silence.
pub fn queue_for_change(before: State, after: State, edit tx: Tx) {
  _ = after.repairs.all_changes(before.repairs, (id, old_repair, new_repair) => {
    newly_needed = all_flats.filter(flat => needs(new_repair, flat) and not needs(old_repair, flat))
    if not newly_needed.is_empty() {
      // Flats that are added to a visit have a mail of their own, which covers the whole edit.
      if after.visits_for(id, tx.now).is_empty() { tell(after, edit tx, newly_needed, :repair(id)) }
    } else if old_repair is not none and old_repair?.job != new_repair?.job {
      for visit_id, visit in after.visits_for(id, tx.now) {
        tell(after, edit tx, visit.flats, :new_details(visit_id))
      }
    }

    true
  })

  _ = after.visits.all_changes(before.visits, (id, old_visit, new_visit) => {
    if new_visit is some(visit) { tell_of_visit(before, after, edit tx, id, old_visit, visit) }
    true
  })

  _ = after.requests.all_changes(before.requests, (repair_id, old_request, new_request) => {
    if new_request is some(request) and after.repairs.get(repair_id) is some(repair) {
      tell(after, edit tx, repair.job.flats, :request(request.id))
    } else if old_request is some(request) {
      tell_of_end(before, after, edit tx, repair_id, request)
    }

    true
  })

  // Apart from a move out, which never shortens it, the rules only allow a change that's accepted.
  for flat in all_flats {
    (from, to) = (before.notice(flat).hours, after.notice(flat).hours)
    if from != to and not is_move_out(before, after, flat) {
      tell(after, edit tx, [flat], :new_notice(flat, from, to))
    }
  }
}

fn tell_of_visit(
  before: State,
  after: State,
  edit tx: Tx,
  id: Str,
  old_visit: Visit?,
  visit: Visit,
) {
  if old_visit is some(was) and was.flats != visit.flats {
    added = was.lacks(visit.flats)
    has_new_details = details(before, visit.repair_id) != details(after, visit.repair_id)
    tell(after, edit tx, added, :visit(id))
    tell(after, edit tx, was.flats, :added_flats(id, added, has_new_details))
  } else if old_visit.map(it => it.status(tx.now)) != some(visit.status(tx.now)) {
    tell(after, edit tx, visit.flats, :visit(id))
  }
}

fn details(db: State, repair_id: Str) -> (Text, Text) {
  job = db.repairs.get(repair_id)?.job else panic("a repair is never removed")
  (job.worker, job.note)
}

// It's about the job as it was asked, since an edit may have taken a flat off it. A reservation has
// a mail of its own.
fn tell_of_end(before: State, after: State, edit tx: Tx, repair_id: Str, request: Request) {
  is_reserved = after.visit_count(repair_id) != before.visit_count(repair_id)
  if is_reserved or request.has_passed(tx.now) { return }
  job = before.repairs.get(repair_id)?.job else panic("a repair is never removed")
  clock = HouseClock(before.house)
  times = request.times.map(period => clock.slot(period).text())
  for flat in job.flats {
    tell(after, edit tx, [flat], :request_ended(flat, job.title, copy times))
  }
}

fn needs(repair: Repair?, flat: Flat) -> Bool {
  repair is some(it) and not it.is_closed and it.job.flats.has(flat)
}

pub fn tell_of_new_way_in(db: State, edit tx: Tx, flat: Flat, visit_id: Str) {
  tell(db, edit tx, [flat], :visit(visit_id))
}

// Tells the landlord if an answer has made a time ready, or has left every time with a no. It looks
// at every flat as they would, so it gives nothing back to the tenant who answered.
pub fn tell_of_answer(before: State, after: State, edit tx: Tx, repair_id: Str) {
  landlord = tx.members.list().items.first_where(it => it.role >= landlord_rank) else return
  viewer = access.reader_of_mail(after, landlord) else return
  was = progress.of(before, viewer, repair_id, tx.now) else return
  now = progress.of(after, viewer, repair_id, tx.now) else return
  is_newly_ready = now.times.any(it => it.is_ready and not was.is_ready(it.slot))
  if is_newly_ready or (now.has_only_noes() and not was.has_only_noes()) {
    tell(after, edit tx, [], :answers(repair_id, now.request_id))
  }
}

// A repeated invitation may change no row, so `queue_for_change` can't do this.
pub fn tell_of_invitation(db: State, edit tx: Tx, flat: Flat, name: Str, email: Str) {
  tell(db, edit tx, [flat], :invitation(flat, name, email))
}

// Tells these flats' tenants, and for most topics the landlord, apart from whoever made the change.
// Someone who hasn't accepted their invitation is left out, since their address may be mistyped.
fn tell(db: State, edit tx: Tx, flats: [Flat], topic: Topic) {
  for member in tx.members.list().items {
    is_concerned = if member.role >= landlord_rank {
      topic is :repair(_) | :visit(_) | :answers(_, _) | :new_notice(_, _, _)
    } else {
      flats.any(flat => db.lives_in(member.id, flat))
    }

    if is_concerned and not member.invited and member.id != tx.user_id {
      Outbox {}.add(edit tx, member.id, Item { to: member.id, topic: copy topic })
    }
  }
}

// Sends the mail until the server stops.
pub fn send_queued() {
  (mailer, site_url) = (mail_settings.mailer(), mail_settings.site_url()) catch e {
    logging.warn("nobody is emailed about visits, since mail can't be sent: {e}")
    return
  }

  // A visit may be months off, and a refusal may only mean that a mailbox is full today.
  options = jobs.Options { give_up: :not_ever }
  Outbox {}.run_calls(
    database,
    :one_peer,
    job => send(mailer, site_url, job.value),
    options: options,
  )
}

fn send(mailer: Mailer, site_url: Href, item: Item) {
  member = database.members().get(item.to) else return
  letter = write(database.state(), member, item.topic, Clock.now()) else return
  address =
    smtp.Address.parse_international(member.name) else fail jobs.give_up(error.other("bad address"))
  message = smtp.Mail {
    sender: smtp.Mailbox { name: "", address: mailer.sender },
    to: [smtp.Mailbox { name: "", address }],
    subject: letter.subject,
    text: "{letter.text}\n\n{site_url}\n",
  }

  with mail.Transport = mailer.relay { jobs.require_sent(mail.try_send("", message)) }
}

// A mail is written from what its reader could see on the page, and so gives nothing else away.
fn write(db: State, member: Member, topic: Topic, now: Moment) -> Letter? {
  claim if result is not none and member.role < landlord_rank {
    db.tenancies.row(member.id) is some(own) and match topic {
      :repair(id) => db.repairs.row(id) is some(repair) and repair.job.flats.has(own.flat)
      :visit(id) | :new_details(id) | :added_flats(id, _, _) =>
        db.visits.row(id) is some(visit) and visit.flats.has(own.flat)
      :request(request_id) => any id: Text {
        db.requests.row(id)?.id == request_id
          and db.repairs.row(id) is some(repair)
          and repair.job.flats.has(own.flat)
      }
      :answers(_, _) => false
      :invitation(flat, _, _) | :new_notice(flat, _, _) | :request_ended(flat, _, _) =>
        flat == own.flat
    }
  }

  // Nobody is asked to open their home for a repair that isn't wanted.
  claim if result is not none and topic is :repair(id) { db.repairs.row(id)?.is_closed == false }

  // Whatever has happened meanwhile, news of a flat is written for anyone who still lives there.
  claim if topic is :invitation(flat, _, _) | :new_notice(flat, _, _) | :request_ended(flat, _, _)
      and db.tenancies.row(member.id)?.flat == flat {
    result is not none
  }

  // So is news of a visit to come, or of a flat that's added to it, for anyone that it needs.
  claim if topic is :visit(id) | :added_flats(id, _, _)
      and db.visits.row(id) is some(visit)
      and visit.is_standing(now)
      and db.tenancies.row(member.id) is some(own)
      and visit.flats.has(own.flat) {
    result is not none
  }

  viewer = try access.reader_of_mail(db, member)
  match topic {
    :repair(id) => {
      repair = try access.repairs(db, viewer).get(id)
      if repair.is_closed { none } else { letters.about_repair(db.house, repair.job) }
    }
    :visit(id) => {
      (card, others) = try cards_about(db, viewer, id, now)
      letters.about_visit(db.house, card, others)
    }
    :new_details(id) => {
      (card, others) = try cards_about(db, viewer, id, now)
      letters.about_new_details(db.house, card, others)
    }
    :added_flats(id, flats, has_new_details) => {
      (card, others) = try cards_about(db, viewer, id, now)
      letters.about_added_flats(db.house, card, others, flats, has_new_details)
    }
    :request(id) => {
      asked = request_cards.cards(db, viewer, now)
      letters.about_request(db.house, try asked.first_where(it => it.id == id))
    }
    :answers(repair_id, request_id) => {
      request = try progress.of(db, viewer, repair_id, now)
      if request.request_id != request_id { return none }
      letters.about_answers(db.house, (try db.repairs.get(repair_id)).job, request)
    }
    :invitation(flat, _, _) | :new_notice(flat, _, _) | :request_ended(flat, _, _)
      if not viewer.may_see(flat) => none
    :invitation(flat, name, email) => letters.about_invitation(db.house, flat, name, email)
    :new_notice(flat, from, to) =>
      letters.about_notice(db.house, flat, from, to, db.notice(flat).hours)
    :request_ended(_, title, times) => letters.about_ended_request(title, times)
  }
}

// A visit, and if it's off, the others that a tenant's flat has in its hours, in order of time.
fn cards_about(
  db: State,
  viewer: Viewer,
  visit_id: Str,
  now: Moment,
) -> (VisitCard, List<VisitCard>)? {
  claim if result is some((_, others)) {
    every other in others {
      visit_card.is_true(db, other, now)
        and visit_card.is_for(db, viewer, other, now)
        and takes_place_of(db, other.id, visit_id, now)
    }
  }

  // No tenant is told that a visit is off without hearing of each that still needs them then.
  claim every id: Text {
    if result is some((_, others))
        and viewer.tenancy is some(own)
        and db.visits.row(id)?.flats.has(own.flat) == true
        and takes_place_of(db, id, visit_id, now) {
      any other in others { other.id == id }
    }
  }

  cards = visit_card.cards(db, viewer, now)
  (card, visit) = (try cards.first_where(it => it.id == visit_id), try db.visits.get(visit_id))
  if visit.ending is none or viewer.is_landlord() { return (card, []) }
  standing = db.standing_visits(now)
  others = cards.filter(it => standing.get(it.id)?.period.overlaps(visit.period) == true)
  (card, others.sorted_by(it => it.slot.from))
}

spec fn takes_place_of(db: State, id: Str, off_id: Str, now: Moment) -> Bool {
  db.visits.row(off_id) is some(off)
    and off.ending is not none
    and db.visits.row(id) is some(other)
    and other.is_standing(now)
    and other.period.overlaps(off.period)
}
