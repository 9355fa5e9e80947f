// Proves that what a tenant reads doesn't depend on a neighbour's offers, holds, answers or
// notice. Nothing calls this code. There's a function for each query that a tenant may call and
// that takes the State, so add one for any that's new.
import time
import server/backend { Now, User }
import server/private_rows { Private }
import ../share/flat { Flat }
import ../share/job { Job }
import ./access
import ./account
import ./agenda
import ./calendar
import ./holds { SavedHolds }
import ./house_clock { HouseClock }
import ./house_settings
import ./notice
import ./periods { Offer }
import ./record
import ./request_cards
import ./request_types { Replies }
import ./roles { landlord_rank }
import ./state { Notice, State }
import ./visit { Visit }
import ./visit_card

// Anything that a flat might have saved in place of what it has.
pub data Secrets {
  flat: Flat,
  offers: Private<List<Offer>>?,
  held: Private<SavedHolds>?,
  replies: Private<Replies>?,
  notice: Notice,
}

pub fn week_keeps(
  secrets: Secrets,
  edit db: State,
  user: User,
  now: Now,
  from: time.Date?,
) -> ProofOnly<Bool> fails nothing {
  claim result

  keeps(secrets, edit db, user, it => calendar.week(user, it, now, from))
}

pub fn record_keeps(secrets: Secrets, edit db: State, user: User, now: Now) -> ProofOnly<Bool>
    fails nothing {
  claim result

  keeps(secrets, edit db, user, it => record.mine(user, it, now))
}

pub fn requests_keep(secrets: Secrets, edit db: State, user: User, now: Now) -> ProofOnly<Bool>
    fails nothing {
  claim result

  keeps(secrets, edit db, user, it => request_cards.mine(user, it, now))
}

pub fn notice_list_keeps(secrets: Secrets, edit db: State, user: User) -> ProofOnly<Bool>
    fails nothing {
  claim result

  keeps(secrets, edit db, user, it => notice.list(user, it))
}

pub fn house_keeps(secrets: Secrets, edit db: State, user: User) -> ProofOnly<Bool> fails nothing {
  claim result

  keeps(secrets, edit db, user, it => house_settings.details(user, it))
}

pub fn account_keeps(secrets: Secrets, edit db: State, user: User) -> ProofOnly<Bool>
    fails nothing {
  claim result

  keeps(secrets, edit db, user, it => account.me(user, it))
}

// The prover can't follow `agenda.mine` as a whole. These two are the parts of it that read offers
// or notice, and access.tests compares its whole reply.
pub fn card_keeps(
  secrets: Secrets,
  edit db: State,
  user: User,
  id: Text,
  visit: Visit,
  now: Moment,
) -> ProofOnly<Bool> fails nothing {
  claim result

  keeps(
    secrets,
    edit db,
    user,
    it => visit_card.card_for(it, access.viewer(it, user), HouseClock(it.house), id, visit, now),
  )
}

pub fn earliest_slot_keeps(
  secrets: Secrets,
  edit db: State,
  user: User,
  id: Text,
  job: Job,
  now: Moment,
) -> ProofOnly<Bool> fails nothing {
  claim result

  keeps(
    secrets,
    edit db,
    user,
    it => agenda.earliest_slot(it, access.viewer(it, user), id, job, now),
  )
}

// Makes the reply, changes a neighbour's secrets, and makes it again.
fn keeps<T: Owned, E>(
  secrets: Secrets,
  edit db: State,
  user: User,
  query: fn(State) -> T fails E,
) -> ProofOnly<Bool> {
  // This doesn't ask access.stet, or a mistake there would change the claim along with the code.
  Secrets { flat, offers, held, replies, notice: other_notice } = secrets
  if user.role >= landlord_rank or db.tenancies.get(user.id)?.flat == flat {
    return proof_only(true)
  }

  before = outcome(() => query(db))
  if offers is some(other) { db.offers.put(flat, other) } else { db.offers.remove(flat) }
  if held is some(other) { db.holds.put(flat, other) } else { db.holds.remove(flat) }
  if replies is some(other) { db.replies.put(flat, other) } else { db.replies.remove(flat) }
  db.notices.put(flat, other_notice)
  after = outcome(() => query(db))
  proof_only(identical(before, after))
}

// A refusal can give a secret away too, so that's compared as well.
type Outcome<T, E> = replied(T) | refused(E)

fn outcome<T, E>(reply: fn() -> T fails E) -> Outcome<T, E> {
  :replied(reply() catch refusal { return :refused(refusal) })
}
