// What the server saves. Every change to it has to pass the rules in rules.stet and
// visit_rules.stet.
import server/members
import server/private_rows { Private }
import server/saved_state
import server/store
import ../share/flat { Flat }
import ../share/house { House }
import ../share/job { Job }
import ../share/notice_hours { NoticeHours, usual_notice }
import ./news
import ./periods { Offer }
import ./roles { landlord_rank }
import ./rules
import ./visit { Ending, Visit }
import ./visit_rules

// A form shows the message that follows each `where`.
pub type UserName = Text
  where not it.is_blank() and it.char_count() <= 60, "Enter a name of up to 60 characters."

pub data Tenancy { flat: Flat, since: Moment }

pub type Side = landlord | flat
pub data Proposal { hours: NoticeHours, by: Side }
pub data Notice { hours: NoticeHours = usual_notice, proposal: Proposal? = none }

pub fn Notice.duration(self) -> Duration { 1h * @hours }

pub data Repair { job: Job, is_closed: Bool = false }

pub data VisitIndexes { repair: store.Index<Text> }

pub VisitIndexes is store.Indexes<Text, Visit> {
  fn add_keys(edit self, _id: Text, visit: Visit) { @repair.add(visit.repair_id) }
}

pub type State {
  pub house: House = House {},
  pub names: store.Table<Text, UserName> = store.Table(),     // by user id
  pub tenancies: store.Table<Text, Tenancy> = store.Table(),  // by user id
  pub notices: store.Table<Flat, Notice> = store.Table(),
  pub repairs: store.Table<Text, Repair> = store.Table(),                              // by id
  pub visits: store.Table<Text, Visit, store.InMemory, VisitIndexes> = store.Table(),  // by id

  // These tell when a home will be empty, so they're private. A row's owner is its flat's number.
  pub offers: store.Table<Flat, Private<List<Offer>>> = store.Table(),
}

pub State is store.Tables

pub const database = saved_state.Database<State>.new()

// People sign in with an email address that they've shown is theirs. Their session is in a cookie.
pub const store_options: saved_state.Options = saved_state.Options {
  members: members.Options {
    token_transport: :cookie,
    names: :confirmed_emails,
    top_role: landlord_rank,
  },
}

pub State is saved_state.Stored {
  keeps_members = true
  keeps_jobs = true
  staff_role = landlord_rank

  fn add_to_change(before: State, edit after: State, edit tx: saved_state.Tx) {
    news.queue_for_change(before, after, edit tx)
  }

  fn rules(before: State, after: State, edit tx: saved_state.Tx) {
    // A new table won't compile until it's listed here. Give it a rule too.
    State { house: _, names: _, tenancies: _, notices: _, repairs: _, visits: _, offers: _ } = after

    rules.about_people(before, after, edit tx)
    rules.about_notice(before, after, edit tx)
    rules.about_repairs(before, after, edit tx)
    rules.about_offers(before, after, edit tx)
    visit_rules.about_reserving(before, after, edit tx)
    visit_rules.about_staying_inside_offers(before, after, edit tx)
    visit_rules.about_answers(before, after, edit tx)
  }
}

pub fn State.name_of(self, user_id: Str) -> Text { @names.get(user_id) else "" }

pub fn State.lives_in(self, user_id: Str, flat: Flat) -> Bool {
  @tenancies.get(user_id) is some(tenancy) and tenancy.flat == flat
}

pub fn State.notice(self, flat: Flat) -> Notice { @notices.get(flat) else Notice {} }

// How many visits have ever been reserved for a repair.
pub fn State.visit_count(self, repair_id: Str) -> Int {
  @visits.count_by(it => it.repair, repair_id)
}

// The visits that are still to come or under way, by id. Three flats have few enough to read all.
pub fn State.standing_visits(self, now: Moment) -> Map<Text, Visit> {
  var standing = @visits.all().to_map()
  standing.retain((_, visit) => visit.is_standing(now))
  standing
}

// The standing visits that need this flat.
pub fn State.visits_to(self, flat: Flat, now: Moment) -> Map<Text, Visit> {
  var visits = @standing_visits(now)
  visits.retain((_, visit) => visit.flats.has(flat))
  visits
}

pub fn State.call_off(edit self, visit_id: Str, ending: Ending) {
  _ = @visits.update(visit_id, visit => { visit.ending = ending })
}
