// Several people act at once, from screens that all show the same moment. Whatever they do, the
// server has to answer as plain_house.tests does for some order of their steps.
import calls { Edit, ExportCall, Seen }
import sim
import tasks
import server/scenarios { Call, TestClient, move_clock, wait }
import ../share/flat { Flat, all_flats }
import ../share/job { Job, NeededFlats }
import ./agenda
import ./answers
import ./booking
import ./main { play }
import ./offers { NewOffer }
import ./people
import ./plain_house { Fault, PlainHouse, Run, Step }
import ./plan { Plan }
import ./repairs
import ./replies
import ./request_cards
import ./requests
import ./scenes { add_repair, agree_notice, at, landlord, march, offered_times, tenant }
import ./visit_card { VisitCard }

with scenarios

table Pause    | hours: Int {
  brief        | 0
  an_hour      | 1
  a_day        | 24
  an_hour_back | -1
  a_day_back   | -24
}

data Round { first: Step, second: Step?, third: Step?, then: Pause }
type Rounds = List<Round> where it.size <= 8

test "steps that are taken together are answered as if they came one by one" (
  rounds: Rounds,
  is_asking: Bool,
) {
  set_time_limit(5m)
  play(() => {
    var scene = Scene.new()
    if is_asking { scene.do_all(asking) }
    for round in rounds {
      _ = scene.race([some(round.first), round.second, round.third].filter_map(step => step))
      scene.pass(round.then.hours)
    }
  })
}

// At noon on Wednesday the ceiling's visit has just ended, and the tap's has just begun.
const at_noon: List<Step> = [
  :set_closed(:ceiling, true),
  :take_back(2, 9),
  :move_out(2),
  :offer(2, 11, 13, :home),
  :offer(2, 9, 13, :home),
  :withdraw(:tap, 1),
  :set_entry(:tap, 1, :key),
]

test "whatever is done while the clock is fast, the rules hold once it's put right" {
  set_time_limit(5m)
  (first, second) = (each(at_noon), each(at_noon))
  play(() => {
    var scene = Scene.new()
    scene.pass(28)
    expect scene.race([first, second], gap: 1s)[0]
    scene.pass(-28)
    for step in clashing { _ = scene.race([step]) }
  })
}

// Each of these is accepted by itself, and most change what happens to some of the others.
const clashing: List<Step> = [
  :reserve(:ceiling, 9),
  :reserve(:wiring, 9),
  :reserve(:wiring, 13),
  :say_yes(:ceiling, 2),
  :withdraw(:ceiling, 1),
  :set_entry(:ceiling, 2, :home),
  :cancel(:ceiling),
  :set_closed(:wiring, true),
  :offer(1, 9, 9, :key),
  :take_back(1, 9),
  :move_out(2),
]

// The store makes one change at a time, so every race of two ends as one of these does.
test "each pair of steps that clash is answered rightly, in both orders" {
  set_time_limit(5m)
  (first, second) = (each(clashing), each(clashing))
  play(() => {
    var scene = Scene.new()
    expect scene.race([first, second], gap: 1s)[0]
  })
}

// What may follow once flat 1 has lent its key for the ceiling's visit, from 10 to 12.
const after_lending: List<Step> = [
  :cancel(:ceiling),
  :withdraw(:ceiling, 1),
  :withdraw(:ceiling, 2),
  :move_out(2),
  :reserve(:ceiling, 9),
  :set_closed(:ceiling, true),
  :set_entry(:ceiling, 1, :home),
  :set_entry(:ceiling, 1, :key),
  :set_entry(:tap, 1, :key),
  :offer(1, 9, 10, :key),
  :offer(1, 11, 13, :key),
  :offer(1, 11, 13, :home),
  :take_back(1, 11),
]

// With the clock 27 hours fast that visit is under way, and with 28 it's over.
test "whatever follows, a key that's lent for one visit lets in no other" {
  set_time_limit(10m)
  (error, first, second) = (each(0, 27, 28), each(after_lending), each(after_lending))
  play(() => {
    var scene = Scene.new()
    scene.do_all([:set_entry(:ceiling, 1, :key)])
    scene.pass(error)
    for step in [first, second] { _ = scene.race([step]) }
    scene.pass(-error)
    for step in [Step.cancel(:ceiling), :reserve(:tap, 10), :reserve(:tap, 11)] {
      _ = scene.race([step])
    }
  })
}

// Flat 1 has said yes to the key for the ceiling at 9, where it offers to be home, and for the
// wiring at 9. Flat 2 has said no to the wiring at 13.
const asking: List<Step> = [
  :ask(:ceiling, 9, none),
  :ask(:wiring, 9, 13),
  :answer(:ceiling, 1, false, :key),
  :answer(:wiring, 1, false, :key),
  :answer(:wiring, 2, true, :no),
]

const while_asking: List<Step> = [
  :reserve(:ceiling, 9),
  :reserve(:wiring, 9),
  :reserve(:wiring, 13),
  :answer(:ceiling, 1, false, :no),
  :answer(:ceiling, 2, false, :home),
  :answer(:wiring, 2, true, :home),
  :ask(:ceiling, 9, none),
  :drop(:ceiling),
  :withdraw(:ceiling, 1),
  :take_back(1, 9),
  :offer(2, 13, 13, :key),
  :move_out(3),
]

test "each pair of steps that clash over a request is answered rightly, in both orders" {
  set_time_limit(10m)
  (first, second) = (each(while_asking), each(while_asking))
  play(() => {
    var scene = Scene.new()
    scene.do_all(asking)
    _ = scene.race([first, second], gap: 1s)
    for step in [Step.reserve(:wiring, 13), :reserve(:ceiling, 9)] { _ = scene.race([step]) }
  })
}

// What may follow once the ceiling is reserved from 9 to 11, with a yes from each flat to the way
// in that it doesn't offer.
const after_yeses: List<Step> = [
  :cancel(:ceiling),
  :withdraw(:ceiling, 2),
  :reserve(:ceiling, 10),
  :set_entry(:ceiling, 1, :home),
  :set_entry(:ceiling, 2, :key),
  :offer(1, 10, 11, :key),
  :offer(1, 10, 11, :home),
  :offer(1, 9, 11, :key),
  :take_back(1, 10),
  :answer(:wiring, 1, false, :no),
]

// With the clock 26 hours fast that visit is under way, and with 27 it's over.
test "whatever follows, a yes lets in its own visit in the way that was said, and no other" {
  set_time_limit(10m)
  (error, first, second) = (each(0, 26, 27), each(after_yeses), each(after_yeses))
  play(() => {
    var scene = Scene.new()
    scene.do_all(asking + [Step.answer(:ceiling, 2, false, :home), :reserve(:ceiling, 9)].list())
    scene.pass(error)
    for step in [first, second] { _ = scene.race([step]) }
    scene.pass(-error)
    for step in [Step.cancel(:ceiling), :reserve(:tap, 10)] { _ = scene.race([step]) }
  })
}

// What may follow once flats 1 and 2 have said no to 11, in the ceiling's visit from 10 to 12.
const after_noes: List<Step> = [
  :cancel(:ceiling),
  :drop(:wiring),
  :reserve(:ceiling, 9),
  :answer(:wiring, 1, false, :home),
  :set_entry(:ceiling, 1, :home),
  :set_entry(:ceiling, 1, :key),
  :set_entry(:ceiling, 2, :home),
  :offer(1, 11, 11, :home),
  :offer(1, 11, 11, :key),
  :offer(1, 9, 10, :home),
  :take_back(1, 10),
  :take_back(1, 11),
]

// With the clock 27 hours fast that visit is under way, and with 28 it's over.
test "whatever follows, hours with a no are for the visit that was in them, until they're offered" {
  set_time_limit(10m)
  (error, first, second) = (each(0, 27, 28), each(after_noes), each(after_noes))
  play(() => {
    var scene = Scene.new()
    scene.do_all([:cancel(:ceiling), :ask(:wiring, 11, none), :reserve(:ceiling, 10)])
    scene.do_all([:answer(:wiring, 1, false, :no), :answer(:wiring, 2, false, :no)])
    scene.pass(error)
    for step in [first, second] { _ = scene.race([step]) }
    scene.pass(-error)
    for step in [Step.cancel(:ceiling), :reserve(:tap, 11)] { _ = scene.race([step]) }
  })
}

// What may follow once the ceiling is reserved from 9 to 11 on two yeses. Flat 1 had said no to 9
// before that, and flat 2 has nothing on offer.
const after_bare_yeses: List<Step> = [
  :set_entry(:ceiling, 1, :home),
  :set_entry(:ceiling, 1, :key),
  :set_entry(:ceiling, 2, :home),
  :set_entry(:ceiling, 2, :key),
  :offer(1, 9, 9, :key),
  :offer(2, 10, 11, :home),
  :answer(:wiring, 1, false, :no),
  :take_back(1, 10),
]

// With the clock 26 hours fast that visit is under way.
test "whatever follows, being home instead offers only the hours that were on offer" {
  set_time_limit(10m)
  (error, first, second) = (each(0, 26), each(after_bare_yeses), each(after_bare_yeses))
  play(() => {
    var scene = Scene.new()
    scene.do_all([:take_back(2, 9), :ask(:wiring, 9, none), :answer(:wiring, 1, false, :no)])
    scene.do_all([:ask(:wiring, 10, none), :ask(:ceiling, 9, none)])
    scene.do_all([:answer(:ceiling, 1, false, :key), :answer(:ceiling, 2, false, :home)])
    scene.do_all([:reserve(:ceiling, 9)])
    scene.pass(error)
    for step in [first, second] { _ = scene.race([step]) }
    scene.pass(-error)
    for flat in [1, 2] { _ = scene.race([:set_entry(:ceiling, flat, :home)]) }
    for step in [Step.cancel(:ceiling), :reserve(:tap, 9)] { _ = scene.race([step]) }
  })
}

// The ceiling's visit is a later one, from 10 to 12, and the tap's is a first, from 12 to 13.
const around_adding: List<Step> = [
  :tick_or_untick(:ceiling, 3),
  :tick_or_untick(:tap, 3),
  :tick_or_untick(:ceiling, 2),
  :say_yes(:ceiling, 3),
  :withdraw(:ceiling, 3),
  :set_entry(:ceiling, 3, :key),
  :cancel(:ceiling),
  :reserve(:ceiling, 9),
  :ask(:ceiling, 9, none),
  :offer(3, 11, 12, :key),
  :take_back(3, 9),
  :move_out(3),
]

// With the clock 2 hours fast flat 3's notice rules out the ceiling's visit, and with 28 it's over.
test "each pair of steps that clash with adding a flat is answered rightly, in both orders" {
  set_time_limit(10m)
  (error, first, second) = (each(0, 2, 28), each(around_adding), each(around_adding))
  play(() => {
    var scene = Scene.new()
    scene.pass(error)
    _ = scene.race([first, second], gap: 1s)
    scene.pass(-error)
    for step in [Step.say_yes(:ceiling, 2), :tick_or_untick(:ceiling, 3)] { _ = scene.race([step]) }
  })
}

// Each input runs the tasks in another order.
test "of adding a flat and taking back its offer at once, just one is accepted" (_order: u32) {
  set_time_limit(5m)
  play(() => {
    var scene = Scene.new()
    var steps: List<Step> = [:tick_or_untick(:ceiling, 3), :take_back(3, 9)]
    if Sim.below(2) == 1 { steps.reverse() }
    steps.push(:say_yes(:ceiling, 2))
    accepted = scene.race(steps, gap: 1ms * Sim.below(3))
    expect accepted[0] != accepted[1]
  })
}

// Each input runs the tasks in another order.
test "of a no and a reservation that race, just one is accepted" (_order: u32) {
  set_time_limit(5m)
  play(() => {
    var scene = Scene.new()
    scene.do_all(asking)
    var steps: List<Step> = [:answer(:ceiling, 1, false, :no), :reserve(:ceiling, 9)]
    if Sim.below(2) == 1 { steps.reverse() }
    steps.push(:answer(:ceiling, 2, false, :home))
    accepted = scene.race(steps, gap: 1ms * Sim.below(3))
    expect accepted[0] != accepted[1]
  })
}

// Each input runs the tasks in another order.
test "a withdrawal is accepted whatever it races with, and the visit ends up off" (_order: u32) {
  set_time_limit(5m)
  play(() => {
    var scene = Scene.new()
    withdrawal = Step.withdraw(:ceiling, 1)
    var steps: List<Step> = [:say_yes(:ceiling, 2), :reserve(:wiring, 9), :take_back(3, 9)]
    at = Sim.below(steps.size + 1)
    steps.insert(at, withdrawal)
    expect scene.race(steps, gap: 1ms * Sim.below(3))[at]
    expect scene.details(:ceiling).visits.all(card => card.status is :called_off)
  })
}

// `tenants` goes by flat, and `repairs` by fault.
type Scene { owner: TestClient, tenants: List<TestClient>, repairs: List<Text>, plain: PlainHouse }

// It's 08:00 on Tuesday, and every flat has offered all of Wednesday from 9 to 14. The ceiling has
// been moved to 10, and only flat 1 has said yes to that. The tap is at 12.
fn Scene.new() -> Scene {
  var scene = Scene {
    owner: landlord(),
    tenants: all_flats.map(flat => tenant("t{flat}", flat)),
    repairs: Fault.all.map(it => add_repair(it.name, it.first_flats(), minutes: it.hours * 60)),
    plain: PlainHouse { now: -39, notices: Map.of_pairs([(1, 1), (2, 2), (3, 24)]) },
  }

  for flat in [1, 2] { agree_notice(scene.tenants[flat - 1], flat, flat) }
  for flat in all_flats {
    scene.do_all([:offer(flat, 9, 13, if flat == 2 { :key } else { :home })])
  }

  scene.do_all([
    :reserve(:ceiling, 9), :reserve(:ceiling, 10), :say_yes(:ceiling, 1), :reserve(:tap, 12),
  ])
  scene.pass(23)
  scene
}

fn Scene.do_all(edit self, steps: [Step]) {
  for step in steps { expect @race([step]) == [true] }
}

fn Scene.pass(edit self, hours: Int) {
  if hours == 0 { return }
  move_clock(1h * hours)
  @plain.now += hours
  expect @screens() == screens_for(@plain)
}

// Sends the steps `gap` apart, and returns which were accepted. A second apart, they go in turn.
fn Scene.race(edit self, steps: [Step], gap: Duration = 0s) -> List<Bool> {
  attempts = steps.filter_map(step => @prepare(step))
  statuses = tasks.map_index(attempts.size, i => {
    wait(gap * i)
    attempts[i].call.send().status()
  })

  expect statuses.all(status => status < 500)

  // A flat that's been left gets a new tenant, who finds it as the last one left it.
  for i, attempt in attempts {
    if attempt.step is :move_out(flat) and statuses[i] == 200 {
      @tenants[flat - 1] = tenant("t{flat}", flat)
    }
  }

  outcomes = List.filled_by(attempts.size, i => (attempts[i].step, statuses[i] == 200))
  (possible, shown) = (endings(@plain, @plain, outcomes, gap >= 1s), @screens())
  expect possible.map(screens_for).has(shown)
  @plain = possible.first_where(it => screens_for(it) == shown) else panic("it's just been found")
  @plain.empty = Set()
  statuses.map(status => status == 200)
}

// Each way that the house could end up, by an order in which just the accepted steps are accepted.
fn endings(
  house: PlainHouse,
  seen: PlainHouse,
  outcomes: [(Step, Bool)],
  is_in_turn: Bool,
) -> List<PlainHouse> {
  if outcomes.is_empty() { return [house] }
  var found = List<PlainHouse>()
  for i, (step, is_accepted) in outcomes {
    if is_in_turn and i > 0 { break }
    var next = copy house
    if next.apply(step, seen) != is_accepted { continue }
    found.append(endings(next, seen, outcomes[..i].list() + outcomes[i + 1..].list(), is_in_turn))
  }

  found
}

// ## Sending steps

data Attempt { step: Step, call: Call }

// Returns none if no screen has a button for the step.
fn Scene.prepare(self, step: Step) -> Attempt? {
  (flat, call): (Flat?, ExportCall<()>) = match step {
    :reserve(fault, hour) =>
      (none, Server.booking.reserve(Seen.of(@details(fault).plan), march(3), hour * 60))
    :say_yes(fault, flat) => (flat, Server.answers.say_yes(try @visit_id(fault)))
    :withdraw(fault, flat) => (flat, Server.answers.withdraw(try @visit_id(fault), ""))
    :set_entry(fault, flat, entry) => (flat, Server.answers.set_entry(try @visit_id(fault), entry))
    :cancel(fault) => (none, Server.answers.cancel(try @visit_id(fault), ""))
    :set_closed(fault, is_closed) =>
      (none, Server.repairs.set_closed(@repairs[Int(fault)], is_closed))
    :offer(flat, first, last, entry) => {
      (from, to) = (min(first, last) * 60, max(first, last) * 60 + 60)
      (flat, Server.offers.add(NewOffer { day: march(3), from, to, entry }))
    }
    :take_back(flat, hour) => {
      shown = try offered_times(@tenants[flat - 1])
        .first_where(it => it.slot.from <= hour * 60 < it.slot.to)
      (flat, Server.offers.take_back(Seen.of(shown)))
    }
    :move_out(flat) =>
      (none, Server.people.move_out(@tenants[flat - 1].send(Server.people.tenants())[0].id))
    :ask(fault, first, second) => {
      starts: requests.Starts = if second is some(hour) {
        [at(first, day: 3), at(hour, day: 3)]
      } else {
        [at(first, day: 3)]
      }

      (none, Server.requests.ask(Seen.of(@details(fault).plan), starts))
    }
    :answer(fault, flat, is_second, answer) => {
      (request_id, index) = (try @details(fault).request?.request_id, if is_second { 1 } else { 0 })
      (flat, Server.replies.give(@repairs[Int(fault)], request_id, index, answer))
    }
    :drop(fault) =>
      (none, Server.requests.drop(@repairs[Int(fault)], try @details(fault).request?.request_id))
    :tick_or_untick(fault, flat) => {
      Plan { repair_id, job, .. } = @details(fault).plan
      flats = try NeededFlats.of(all_flats.filter(it => job.flats.has(it) != (it == flat)))
      update = Server.repairs.update(repair_id, Edit.of(job, Job { ..job, flats }))
      return Attempt { step, call: @owner.new_call(update) }
    }
  }

  sender = if flat is some(own) { @tenants[own - 1] } else { @owner }
  Attempt { step, call: sender.new_call(call) }
}

fn Scene.details(self, fault: Fault) -> repairs.RepairDetails {
  @owner.send(Server.repairs.one(@repairs[Int(fault)]))
}

fn Scene.visit_id(self, fault: Fault) -> Text? { @details(fault).visits.last()?.id }

// ## What everyone is shown

// A line for each visit, offer, asked time and closed repair that the landlord or a tenant is
// shown.
fn Scene.screens(self) -> List<Text> {
  var lines = List<Text>()
  for fault in Fault.all {
    details = @details(fault)
    if details.is_closed { lines.push("{fault.name} is closed") }
    for card in details.visits { lines.push(card_line("landlord", card)) }
    request = details.request else continue
    for it in request.times {
      said = it.flats.map(flat => Text(flat.answer?.name else "-")).join(" ")
      lines.push("{fault.name} at {it.slot.from / 60} has {said}, ready {it.is_ready}")
    }
  }

  for flat in all_flats {
    resident = copy @tenants[flat - 1]
    for card in resident.send(Server.agenda.mine()).coming {
      lines.push(card_line("t{flat}", card))
    }

    for card in resident.send(Server.request_cards.mine()) {
      for it in card.times {
        said = Text(it.answer?.name else "-")
        lines.push("t{flat} is asked {card.job.title} {it.slot.from / 60} {said} {it.may_answer}")
      }
    }

    for it in offered_times(resident) {
      (from, to) = (it.slot.from / 60, it.slot.to / 60)
      lines.push("t{flat} offers {from}-{to} {it.entry.name} {it.is_for_one_visit}")
    }
  }

  lines.sorted()
}

fn card_line(reader: Str, card: VisitCard) -> Text {
  ways = card.ways_in.map(it => Text("{it.flat} {it.entry.name} {it.is_awaited}")).join(", ")
  "{reader}: {card.job.title} {card.slot.from / 60}-{card.slot.to / 60} {card.status.name} ({ways})"
}

fn screens_for(house: PlainHouse) -> List<Text> {
  var lines = List<Text>()
  for fault in house.closed { lines.push("{fault.name} is closed") }
  for visit in house.visits {
    flats = if house.status(visit).is_standing() { visit.flats } else { [] }
    lines.push(plain_line("landlord", house, visit, flats))
    for flat in flats { lines.push(plain_line("t{flat}", house, visit, [flat])) }
  }

  for fault, request in house.requests {
    is_ahead = request.starts.any(from => house.now < from + fault.hours)
    for from in request.starts {
      said = house.flats(fault).map(flat => Text(request.answers.get((flat, from))?.name else "-"))
      lines.push(
        "{fault.name} at {from} has {said.join(" ")}, ready {house.could_reserve(fault, from)}"
      )
      if not is_ahead { continue }
      for i, flat in house.flats(fault) {
        lines.push("t{flat} is asked {fault.name} {from} {said[i]} {house.has_notice(flat, from)}")
      }
    }
  }

  for flat in all_flats {
    for run in house.runs(flat) {
      Run { from, to, mark } = run
      lines.push("t{flat} offers {from}-{to} {mark.entry.name} {mark.only_for is not none}")
    }
  }

  lines.sorted()
}

fn plain_line(
  reader: Str,
  house: PlainHouse,
  visit: plain_house.PlainVisit,
  flats: [Flat],
) -> Text {
  ways = flats.map(flat => {
    entry = house.way_in(flat, visit) else panic("a visit to come is on offer")
    Text("{flat} {entry.name} {visit.awaited.has(flat)}")
  })

  "{reader}: {visit.fault.name} {visit.from}-{visit.to} {house.status(visit).name} ({ways.join(", ")})"
}
