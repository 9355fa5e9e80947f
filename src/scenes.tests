// The helpers that scenes share. Each runs inside `play`, from main.tests, which starts the server.
// A scene starts on Monday 1 March 2027, just after 09:00, and the house's clock is London's.
// Below, a day is a day of that March, and a time is a whole hour.
import calls { Edit, ExportCall, Seen }
import test_tabs { BrowserTab }
import time
import server/scenarios {
  Checkpoint, StoredRow, TestClient, anonymous, as_user, becomes_true, checkpoint, last_as_reply,
  move_clock, stored_rows, wait,
}
import ../share/answer { Answer }
import ../share/entry { Entry }
import ../share/flat { Flat }
import ../share/job { Job, NeededFlats }
import ../share/notice_hours { NoticeHours }
import ../share/slot { clock_text, day_text }
import ./account
import ./answers
import ./booking
import ./calendar { OfferedTime }
import ./letters { Letter }
import ./notice { FlatNotice }
import ./offers { NewOffer }
import ./people
import ./repairs
import ./replies
import ./request_cards { RequestCard }
import ./requests { Start, Starts }
import ./reset
import ./suggestions
import ./visit_card { VisitCard }

// ## People

// The settings in `play` add the landlord.
pub fn landlord() -> TestClient { signed_in("landlord") }

// Has the landlord invite someone to a flat, and signs them in.
pub fn tenant(name: Str, flat: Flat) -> TestClient {
  since = checkpoint()
  landlord().send(Server.people.invite(flat, name, "{name}@example.com"))
  anonymous().send(Server.reset.set_password(mailed_code(name, since), "a-password"))
  signed_in(name)
}

pub fn signed_in(name: Str) -> TestClient {
  signing_in = Server.account.sign_in("{name}@example.com", "a-password")
  as_user(name).with_login(anonymous().post_call(signing_in))
}

pub fn sign_in_by_form(tab: BrowserTab, name: Str, password: Str) {
  tab.type("Email", "{name}@example.com")
  tab.type("Password", password)
  tab.click("Sign in")
}

// Returns the code in the newest mail to them, which starts with a link that ends in it.
pub fn mailed_code(name: Str, since: Checkpoint) -> Text {
  to_them: Text = "MAIL {name.lower_ascii()}@example.com"
  expect becomes_true(20s, () => not since.outgoing_calls(to_them).is_empty())
  line = copy last_as_reply(since.outgoing_calls(to_them)).body.lines()[0]
  Text(line.cut('#').1 else line)
}

pub fn id_of(name: Str) -> Text {
  everyone = landlord().send(Server.people.tenants())
  copy (everyone.first_where(it => it.name == name) else panic("not listed")).id
}

pub fn move_out(name: Str) { landlord().send(Server.people.move_out(id_of(name))) }

pub fn terms(person: TestClient, flat: Flat) -> FlatNotice {
  person.send(Server.notice.list()).first_where(it => it.flat == flat) else panic("not listed")
}

pub fn agree_notice(resident: TestClient, flat: Flat, hours: NoticeHours) {
  resident.send(Server.notice.propose(flat, hours))
  landlord().send(Server.notice.accept(Seen.of(terms(landlord(), flat))))
}

// ## Offers

pub fn march(day: Int) -> time.Date { time.Date { year: 2027, month: 3, day } }

// Offers whole hours on a day in March.
pub fn offer(resident: TestClient, day: Int, from: Int, to: Int, entry: Entry = :home) {
  resident.send(Server.offers.add(NewOffer {
    day: march(day),
    from: from * 60,
    to: to * 60,
    entry,
  }))
}

// What they see on offer in the seven days from a day in March.
pub fn offered_times(person: TestClient, day: Int = 1) -> List<OfferedTime> {
  person.send(Server.calendar.week(march(day))).days
    .flat_map(it => it.lanes.flat_map(lane => copy lane.offers))
}

pub fn offered(person: TestClient, day: Int = 1) -> List<Text> {
  offered_times(person, day: day).map(it => "{it.slot.text()} {it.entry.name}")
}

// The same, leaving out the day if it's Thursday 4 March, as it is in most scenes.
pub fn hours_offered(resident: TestClient) -> List<Text> {
  offered(resident).map(line => line.replace("Thu 4 Mar, ", ""))
}

// ## Repairs

pub fn add_repair(title: Str, flats: List<Flat>, minutes: Int = 120) -> Text {
  landlord().send(Server.repairs.add(Job { title, flats, minutes }))
}

pub fn edit_job(repair_id: Str, change: fn(edit Job)) {
  saved = landlord().send(Server.repairs.one(repair_id)).plan.job
  var job = copy saved
  change(edit job)
  _ = landlord().send(Server.repairs.update(repair_id, Edit.of(saved, job)))
}

pub fn set_details(repair_id: Str, worker: Str, note: Str = "") {
  edit_job(repair_id, job => { (job.worker, job.note) = (worker, note) })
}

pub fn set_flats(repair_id: Str, flats: NeededFlats) {
  edit_job(repair_id, job => { job.flats = flats })
}

// ## Visits

// The times that the landlord can choose from, in the first week that has any.
pub fn suggested(repair_id: Str) -> List<Text> {
  landlord().send(Server.suggestions.for_repair(repair_id, none)).stretches.flat_map(stretch => {
    stretch.starts.map(from => Text("{day_text(stretch.slot.day)} {clock_text(from)}"))
  })
}

pub fn reserving(repair_id: Str, day: Int, hour: Int) -> ExportCall<()> {
  plan = landlord().send(Server.repairs.one(repair_id)).plan
  Server.booking.reserve(Seen.of(plan), march(day), hour * 60)
}

// Returns the new visit's id.
pub fn reserve_at(repair_id: Str, day: Int, hour: Int) -> Text {
  landlord().send(reserving(repair_id, day, hour))
  copy (visits_of(repair_id).last() else panic("not saved")).id
}

pub fn is_not_on_offer(repair_id: Str, hour: Int) -> Bool {
  _ = reserve_at(repair_id, 4, hour) catch e { return e.message.contains("isn't on offer") }
  false
}

pub fn cancel(visit: Str) { landlord().send(Server.answers.cancel(visit, "")) }

pub fn visits_of(repair_id: Str) -> List<VisitCard> {
  landlord().send(Server.repairs.one(repair_id)).visits
}

pub fn history(repair_id: Str) -> List<Text> {
  visits_of(repair_id).map(it => "{it.slot.text()} {it.status.name}")
}

// The way into each flat for the repair's latest visit.
pub fn ways_in(repair_id: Str) -> List<Text> {
  latest = visits_of(repair_id).last() else panic("no visit")
  latest.ways_in.map(it => if it.is_awaited {
    "awaited"
  } else {
    it.entry.text(it.is_for_one_visit)
  })
}

// ## Requests

pub fn at(hour: Int, day: Int = 4) -> Start { Start { day: march(day), from: hour * 60 } }

pub fn asking(repair_id: Str, starts: Starts) -> ExportCall<()> {
  Server.requests.ask(Seen.of(landlord().send(Server.repairs.one(repair_id)).plan), starts)
}

pub fn ask_about(repair_id: Str, starts: Starts) { landlord().send(asking(repair_id, starts)) }

pub fn drop_request(resident: TestClient, repair_id: Str) {
  landlord().send(Server.requests.drop(repair_id, card_of(resident, repair_id).id))
}

// The ways to end the ceiling's request that its tenants are mailed about.
pub type End = dropped | lengthened | retitled | narrowed | closed | bo_leaves

pub fn end_request(end: End, ceiling: Str, request_id: Str) {
  match end {
    :dropped => landlord().send(Server.requests.drop(ceiling, request_id))
    :lengthened => edit_job(ceiling, job => { job.minutes = 180 })
    :retitled => edit_job(ceiling, job => { job.title = "Damp" })
    :narrowed => edit_job(ceiling, job => { job.flats = [2, 3] })
    :closed => landlord().send(Server.repairs.set_closed(ceiling, true))
    :bo_leaves => move_out("bo")
  }
}

pub fn card_of(resident: TestClient, repair_id: Str) -> RequestCard {
  cards = resident.send(Server.request_cards.mine())
  cards.first_where(it => it.repair_id == repair_id) else panic("not asked")
}

// A line for each time that they're asked about.
pub fn asked(resident: TestClient) -> List<Text> {
  resident.send(Server.request_cards.mine()).flat_map(card => {
    card.times.map(it => Text("{card.job.title} {it.slot.text()}"))
  })
}

pub fn replying(
  resident: TestClient,
  repair_id: Str,
  answer: Answer,
  index: Int = 0,
) -> ExportCall<()> {
  Server.replies.give(repair_id, card_of(resident, repair_id).id, index, answer)
}

pub fn reply(resident: TestClient, repair_id: Str, answer: Answer, index: Int = 0) {
  resident.send(replying(resident, repair_id, answer, index: index))
}

// What their screen shows for each time, with "-" for no answer.
pub fn answered(resident: TestClient, repair_id: Str) -> Text {
  card_of(resident, repair_id).times.map(it => Text(it.answer?.name else "-")).join(" ")
}

// ## Mail

pub fn once_mail_has_gone() -> Checkpoint {
  wait(30s)
  checkpoint()
}

// Each mail that someone has been sent, once there's been time for it to go.
pub fn letters_to(name: Str, since: Checkpoint) -> List<Letter> {
  wait(30s)
  since.outgoing_calls("MAIL {name}@example.com").map(call => {
    mail = last_as_reply([copy call])
    Letter { subject: mail.header("subject"), text: mail.body.replace("\r", "") }
  })
}

// Just their texts.
pub fn mails_to(name: Str, since: Checkpoint) -> List<Text> {
  letters_to(name, since).map(letter => copy letter.text)
}

// ## The clock and the store

// Moves the server's clock, forward or back.
pub fn set_clock(day: Int, hour: Int) {
  week = landlord().send(Server.calendar.week(none))
  move_clock(24h * (day - week.today.day) + 1m * (hour * 60 - week.minutes_now))
}

pub fn saved_rows() -> List<StoredRow> {
  [
    "tenancies", "names", "notices", "repairs", "visits", "requests", "offers", "lent_keys",
    "replies",
  ].flat_map(stored_rows)
}

// ## Houses to start from

// Ann is below Bo, and their ceiling takes two hours. It fits on Wednesday 3 March from 10 to 13,
// and on Thursday from 14 to 17.
pub fn leaking_ceiling() -> (TestClient, TestClient, Text) {
  (ann, bo) = (tenant("ann", 1), tenant("bo", 2))
  offer(ann, 3, 9, 13)
  offer(bo, 3, 10, 17, entry: :key)
  offer(ann, 4, 14, 17)
  offer(bo, 4, 8, 18)
  (ann, bo, add_repair("Ceiling", [1, 2]))
}

// Ann, Bo and Cy live in flats 1, 2 and 3. The tap needs flat 1, and the ceiling flats 1 and 2.
pub data Cast { ann: TestClient, bo: TestClient, cy: TestClient, tap: Text, ceiling: Text }

pub fn cast() -> Cast {
  Cast {
    ann: tenant("ann", 1),
    bo: tenant("bo", 2),
    cy: tenant("cy", 3),
    tap: add_repair("Tap", [1]),
    ceiling: add_repair("Ceiling", [1, 2]),
  }
}

// Ann, Bo and Cy live in flats 1, 2 and 3, and offer 9 to 17, with only Bo allowing the key. The
// leak needs flat 1, and Sam is coming at 10.
pub data Leak { ann: TestClient, bo: TestClient, cy: TestClient, leak: Text, visit: Text }

pub fn reserved_leak() -> Leak {
  (ann, bo, cy) = (tenant("ann", 1), tenant("bo", 2), tenant("cy", 3))
  for resident in [ann, cy] { offer(resident, 4, 9, 17) }
  offer(bo, 4, 9, 17, entry: :key)
  leak = add_repair("Leak", [1])
  set_details(leak, "Sam")
  Leak { ann, bo, cy, visit: reserve_at(leak, 4, 10), leak }
}
