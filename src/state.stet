// What the server saves. Every change to it has to pass the rules in rules.stet,
// visit_rules.stet and request_rules.stet.
part request_table
part visit_table

import server/members
import server/private_rows { Private }
import server/saved_state
import server/store
import ../share/answer { Answer }
import ../share/entry { Entry }
import ../share/flat { Flat }
import ../share/house { House }
import ../share/job { Job }
import ../share/notice_hours { NoticeHours, usual_notice }
import ./holds { Hold, SavedHolds }
import ./news
import ./past_visits
import ./periods { Offer, Period }
import ./permission
import ./request_rules
import ./request_types { Question, Replies, Reply, Request }
import ./roles { landlord_rank }
import ./rules
import ./tenancy { Tenancy }
import ./visit { Ending, Visit }
import ./visit_rules

// A form shows the message that follows each `where`.
pub type UserName = Text
  where not it.is_blank() and it.char_count() <= 60, "Enter a name of up to 60 characters."

pub type Side = landlord | flat
pub data Proposal { hours: NoticeHours, by: Side }
pub data Notice { hours: NoticeHours = usual_notice, proposal: Proposal? = none }

pub fn Notice.duration(self) -> Duration {
  claim result.seconds() == @hours * 3600

  1h * @hours
}

pub fn Notice.allows(self, period: Period, now: Moment) -> Bool {
  period.start - now >= @duration()
}

pub data Repair { job: Job, is_closed: Bool = false }

pub data VisitIndexes { repair: store.Index<Text> }

pub VisitIndexes is store.Indexes<Text, Visit> {
  fn add_keys(edit self, _id: Text, visit: Visit) { @repair.add(visit.repair_id) }
}

pub type State {
  pub house: House = House {},
  pub names: store.Table<Text, UserName> = store.Table(),     // by user id
  pub tenancies: store.Table<Text, Tenancy> = store.Table(),  // by user id
  pub notices: store.Table<Flat, Notice> = store.Table(),
  pub repairs: store.Table<Text, Repair> = store.Table(),  // by id
  pub visits: store.Table<Text, Visit, store.InMemory, VisitIndexes> = store.Table(),  // by id
  pub requests: store.Table<Text, Request> = store.Table(),  // by their repair's id

  // These tell when a home will be empty, so they're private. A row's owner is its flat's number.
  pub offers: store.Table<Flat, Private<List<Offer>>> = store.Table(),
  pub holds: store.Table<Flat, Private<SavedHolds>> = store.Table(),
  pub replies: store.Table<Flat, Private<Replies>> = store.Table(),
}

// Holds began as just lent keys. The table keeps that name on disk, so that saved data still opens.
pub State is store.Tables { holds as "lent_keys" }

pub const database = saved_state.Database<State>.new()

// People sign in with an email address that they've shown is theirs. Their session is in a cookie.
pub const store_options: saved_state.Options = saved_state.Options {
  members: members.Options {
    token_transport: :cookie,
    names: :confirmed_emails,
    top_role: landlord_rank,
  },
}

pub State is saved_state.Stored {
  keeps_members = true
  keeps_jobs = true
  staff_role = landlord_rank

  fn add_to_change(before: State, edit after: State, edit tx: saved_state.Tx) {
    past_visits.keep_unsound_visits_over(before, edit after, tx.now)
    news.queue_for_change(before, after, edit tx)
  }

  // Each rule is tested at every change, and `stet prove` shows that no mutation can break one
  // that says `keeps_rule`.
  fn rules(before: State, after: State, edit tx: saved_state.Tx) {
    // A new table won't compile until it's listed here. Give it a rule too.
    State {
      house: _,
      names: _,
      tenancies: _,
      notices: _,
      repairs: _,
      visits: _,
      requests: _,
      offers: _,
      holds: _,
      replies: _,
    } = after

    managed = tx.keeps_rule(
      "only the landlord changes the house, its tenants and its repairs",
      rules.only_landlord_manages(before, after, tx),
    )
    proved require managed

    zoned = tx.keeps_rule(
      "the time zone doesn't change while a time is on offer",
      rules.clock_is_fixed_under_offers(before, after, tx),
    )
    proved require zoned

    moved_in = tx.keeps_rule(
      "nobody gives themselves a tenancy",
      rules.nobody_moves_themselves_in(before, after, tx),
    )
    proved require moved_in

    moved_out = tx.keeps_rule(
      "a move out ends the flat's offers, its visits and a short notice",
      rules.move_out_ends_permission(before, after, tx),
    )
    proved require moved_out

    named =
      tx.keeps_rule("only the landlord names someone else", rules.names_are_own(before, after, tx))
    proved require named

    agreed = tx.keeps_rule(
      "notice changes when one side proposes and the other accepts",
      rules.notice_is_agreed(before, after, tx),
    )
    proved require agreed

    matched = tx.keeps_rule(
      "a repair's title, flats and length stay those of its visit",
      rules.repairs_match_visits(before, after, tx),
    )
    proved require matched

    closed = tx.keeps_rule(
      "a repair isn't closed while it has a visit to come",
      rules.closing_leaves_no_visit(before, after, tx),
    )
    proved require closed

    offered = tx.keeps_rule(
      "only a flat's tenants offer times for it",
      rules.offers_are_own(before, after, tx),
    )
    proved require offered

    held = tx.keeps_rule(
      "only a flat's tenants lend its key, or hold its hours for a visit",
      rules.holds_are_own(before, after, tx),
    )
    proved require held

    reserved = tx.keeps_rule(
      "only the landlord reserves a visit, and it's for the whole job of an open repair",
      visit_rules.landlord_reserves_whole_job(before, after, tx),
    )
    proved require reserved

    notified = tx.keeps_rule(
      "nobody gets less notice than was agreed",
      visit_rules.notice_is_given(before, after, tx),
    )
    proved require notified

    apart = tx.keeps_rule(
      "no flat has two visits at once, and no repair has two to come",
      visit_rules.nothing_clashes(before, after, tx),
    )
    proved require apart

    afresh = tx.keeps_rule(
      "permission never carries over to a changed time",
      visit_rules.permission_starts_afresh(before, after),
    )
    proved require afresh

    inside = tx.keeps_rule(
      "a visit is reserved inside an offer from every flat it needs",
      visit_rules.starts_inside_offers(before, after),
    )
    proved require inside

    still_inside = tx.keeps_rule(
      "a visit only stands while its time is on offer",
      visit_rules.stays_inside_offers(before, after, tx),
    )
    proved require still_inside

    fixed = tx.keeps_rule(
      "a visit's time never changes, and no flat comes off it",
      visit_rules.time_is_fixed(before, after),
    )
    proved require fixed

    added = tx.keeps_rule(
      "only the landlord adds a flat to a visit, along with its repair, and it's recorded",
      visit_rules.landlord_adds_flats(before, after, tx),
    )
    proved require added

    allowed = tx.keeps_rule(
      "a flat is only added to a visit that its offers, its notice and its other visits allow",
      visit_rules.added_flats_allow_it(before, after, tx),
    )
    proved require allowed

    off = tx.keeps_rule(
      "a visit that's off or over stays that way",
      visit_rules.stays_off(before, after, tx),
    )
    proved require off

    answered = tx.keeps_rule(
      "only a flat's tenants say yes for it",
      visit_rules.yeses_are_own(before, after, tx),
    )
    proved require answered

    ended = tx.keeps_rule(
      "a tenant withdraws for their own flat, and only the landlord cancels",
      visit_rules.endings_are_own(before, after, tx),
    )
    proved require ended

    sound = tx.keeps_rule(
      "setting the clock back brings back no visit that breaks a rule",
      visit_rules.nothing_unsound_comes_back(after, tx),
    )
    proved require sound

    as_told = tx.keeps_rule(
      "a visit whose details are edited while it seems over stays over",
      visit_rules.nothing_edited_comes_back(before, after, tx),
    )
    proved require as_told

    overtaken = tx.keeps_rule(
      "a request ends with a reservation, a change of job or a move out",
      request_rules.requests_end_when_overtaken(before, after),
    )
    proved require overtaken

    replied = tx.keeps_rule(
      "only a flat's tenants answer for it, and only what it's being asked",
      request_rules.replies_are_own(before, after, tx),
    )
    proved require replied

    heeded = tx.keeps_rule(
      "no time is reserved over a flat's no",
      request_rules.noes_are_heeded(before, after),
    )
    proved require heeded

    same_clock = tx.keeps_rule(
      "the time zone doesn't change while an asked time is to come",
      request_rules.clock_is_fixed_under_requests(before, after, tx),
    )
    proved require same_clock

    // So no mutation is ever refused by `invariants`.
    if not tx.skips_proof {
      proved require if before.is_valid() { after.is_valid() }
    }

    // Together, the rules keep every visit that stands sound, whatever the clock does next.
    if not tx.skips_proof {
      proof visit_rules.clash_is_mutual()
      proved require if past_visits.all_could_go_ahead(before) {
        past_visits.all_could_go_ahead(after)
      }
    }

    // This one is only tested at each change, since a proof doesn't know that an id is new.
    tx.guard_rule(
      "a request starts with no answers, and its times never change",
      request_rules.requests_start_afresh(before, after),
    )

    // So is this, since a proof can't see into the library's accounts.
    tx.guard_rule(
      "a tenancy starts with an invitation, and ends with its account",
      rules.tenancies_follow_accounts(before, after, tx),
    )
  }

  // A release also tests this on the rows that it starts with.
  fn invariants(before: State, after: State, edit checks: saved_state.Checks) {
    are_apart = rules.offers_are_in_order(after)
    checks.guard_rule("a flat's offers are in order, and never overlap", are_apart)
  }
}

pub fn State.name_of(self, user_id: Str) -> Text { @names.get(user_id) else "" }

pub fn State.lives_in(self, user_id: Str, flat: Flat) -> Bool {
  @tenancies.get(user_id) is some(tenancy) and tenancy.flat == flat
}

pub fn State.notice(self, flat: Flat) -> Notice {
  // The rules and the code both call this, so only this claim would notice a mistake in it.
  claim result == (@notices.row(flat) else Notice { hours: 24, proposal: none })

  @notices.get(flat) else Notice {}
}

// A flat's offers, for claims. Code gets them from access.offers.
pub spec fn State.offered(self, flat: Flat) -> [Offer] {
  stored = @offers.row(flat) else return []
  stored.read(private_rows.read_as(stored.owner)) else []
}

// A flat's hold for one visit. Code gets them from access.holds.
pub spec fn State.hold(self, flat: Flat, visit_id: Str) -> Hold? {
  stored = try @holds.row(flat)
  saved = try stored.read(private_rows.read_as(stored.owner))
  copy saved.holds.get(visit_id)
}

// Whether the moment is on ordinary offer, or "I'll be home instead" would put it back there.
pub spec fn State.has_offered(self, flat: Flat, moment: Moment) -> Bool {
  (any offer in @offered(flat) { offer.period.includes(moment) }) or any id: Text {
    @hold(flat, id) is some(hold)
      and @visits.row(id) is some(visit)
      and visit.can_stand()
      and visit.flats.has(flat)
      and hold.has_lent(flat, visit, moment)
  }
}

// A flat's saved answer. Code gets them from access.replies.
pub spec fn State.reply(self, flat: Flat, question: Question) -> Reply? {
  stored = try @replies.row(flat)
  replies = try stored.read(private_rows.read_as(stored.owner))
  copy replies.get(question)
}

// What a flat says about a time that it's being asked about for this repair.
pub spec fn State.answer(self, flat: Flat, repair_id: Str, period: Period) -> Answer? {
  request = try @requests.row(repair_id)
  if not request.times.has(period) { return none }
  @reply(flat, Question { repair_id, request_id: request.id, period })?.answer
}

// The way in that a flat gave with its yes to this visit's own repair, request and time.
pub spec fn State.yes_to(self, flat: Flat, visit: Visit) -> Entry? {
  request_id = try visit.request_id
  question = Question { repair_id: visit.repair_id, request_id, period: visit.period }
  (try @reply(flat, question)).answer.entry()
}

pub spec fn State.admits(self, flat: Flat, id: Str, visit: Visit) -> Bool {
  permission.admits(@offered(flat), @hold(flat, id)?.entry, @yes_to(flat, visit), visit.period)
}

// What's true of every State that's saved.
pub spec fn State.is_valid(self) -> Bool {
  every flat: Flat { periods.in_order(@offered(flat)) }
}

pub proof fn new_state_is_valid() {
  claim State {}.is_valid() and past_visits.all_could_go_ahead(State {})
}
