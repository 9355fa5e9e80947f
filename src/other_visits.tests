// A mail that a visit is off, when the reader's flat has another in those hours. Times are on
// Thursday 4 March.
import server/scenarios { Checkpoint, checkpoint, set_peer, wait }
import ../share/entry { Entry }
import ./agenda { Agenda }
import ./answers
import ./letters { Letter }
import ./main { play }
import ./scenes {
  Leak, add_repair, cancel, letters_to, offer, reserve_at, reserved_leak, set_details, set_flats,
  visits_of,
}

with scenarios

// The mails that say a visit is off, once there's been time for held-up ones to go.
fn off_mails_to(name: Str, since: Checkpoint) -> List<Letter> {
  wait(1h)
  letters_to(name, since).filter(letter => letter.text.contains("This visit is off"))
}

// Ann allows the key all day. The leak's visit was cancelled while the relay was down, and that has
// just come back.
fn cancelled_in_outage() -> (Leak, Checkpoint) {
  house = reserved_leak()
  offer(house.ann, 4, 9, 17, entry: :key)
  wait(30s)
  set_peer("smtp", :down)
  cancel(house.visit)
  wait(2h)
  set_peer("smtp", :ok)
  (house, checkpoint())
}

fn plain_letter() -> Letter {
  Letter {
    subject: "Called off: Leak, Thu 4 Mar, 10:00–12:00",
    text: """
      Thu 4 Mar, 10:00–12:00
      Leak (Flat 1)

      This visit is off, so nobody may come in. The landlord cancelled it.

      https://app.example

      """,
  }
}

test "a held-up mail that a visit is off gives the one that's been confirmed in its place" {
  play(() => {
    (house, since) = cancelled_in_outage()
    house.ann.send(Server.answers.say_yes(reserve_at(house.leak, 4, 10)))
    expect off_mails_to("ann", since) == [
      Letter {
        subject: "Called off (but there's another visit): Leak, Thu 4 Mar, 10:00–12:00",
        text: """
          Thu 4 Mar, 10:00–12:00
          Leak (Flat 1)

          This visit is off. The landlord cancelled it.

          But your flat has another visit in those hours:

          Confirmed: Leak, Thu 4 Mar, 10:00–12:00
          Flat 1: use the key

          https://app.example

          """,
      },
    ]
  })
}

test "it gives another repair's visit that overlaps, but not one that only touches" {
  hour = each(11, 12)
  play(() => {
    (_, since) = cancelled_in_outage()
    _ = reserve_at(add_repair("Lock", [1]), 4, hour)
    letters = off_mails_to("ann", since)
    if hour == 12 {
      expect letters == [plain_letter()]
    } else {
      expect letters is [letter]
        and letter.text.contains("Confirmed: Lock, Thu 4 Mar, 11:00–13:00\nFlat 1: use the key")
    }
  })
}

test "it says nothing of a neighbour's visits" {
  play(() => {
    Leak { visit, .. } = reserved_leak()
    wait(30s)
    set_peer("smtp", :down)
    _ = reserve_at(add_repair("Window", [2]), 4, 14)
    cancel(visit)
    _ = reserve_at(add_repair("Tap", [2]), 4, 10)
    wait(5m)
    set_peer("smtp", :ok)
    expect off_mails_to("ann", checkpoint()) == [plain_letter()]
  })
}

type Hour = Int where 9 <= it <= 13

// The leak needs flat 1 to begin with, the tap flat 2, and the ceiling both.
type Fault = leak | tap | ceiling

type Act =
  | reserve(Hour)
  | cancel
  | add_flat
  | new_worker
  | ann_agrees
  | ann_switches(Entry)
  | bo_withdraws

type Acts = List<(Fault, Act)> where it.size <= 8

test "whatever happens while mail is held up, each one that says a visit is off fits the screen" (
  acts: Acts,
) {
  set_time_limit(5m)
  expect_true_mails(acts)
}

test "that goes for the mails about details and added flats too, and for two visits at once" {
  expect_true_mails(
    [
      (Fault.leak, Act.new_worker),
      (:leak, :add_flat),
      (:leak, :reserve(9)),
      (:ceiling, :reserve(11)),
      (:ceiling, :bo_withdraws),
      (:leak, :ann_agrees),
    ][..each(4, 6)]
  )
}

fn expect_true_mails(acts: [(Fault, Act)]) {
  play(() => {
    house = reserved_leak()
    repairs = [copy house.leak, add_repair("Tap", [2]), add_repair("Ceiling", [1, 2])]
    wait(30s)
    set_peer("smtp", :down, optional: true)
    for (fault, act) in acts {
      _ = perform(act, repairs[Int(fault)], house) catch e {
        expect e.kind is :invalid | :not_found
      }
    }

    wait(5m)
    set_peer("smtp", :ok)
    since = checkpoint()
    for (name, resident) in [("ann", copy house.ann), ("bo", copy house.bo)] {
      shown = resident.send(Server.agenda.mine())
      for letter in off_mails_to(name, since) { expect_to_fit(letter, shown) }
    }

    expect off_mails_to("landlord", since).all(it => it.text.contains("so nobody may come in"))
  })
}

fn perform(act: Act, repair_id: Str, house: Leak) {
  visit = copy (visits_of(repair_id).last()?.id else "none")
  match act {
    :reserve(hour) => { _ = reserve_at(repair_id, 4, hour) }
    :cancel => cancel(visit)
    :add_flat => set_flats(repair_id, [1, 2])
    :new_worker => set_details(repair_id, "Lee")
    :ann_agrees => house.ann.send(Server.answers.say_yes(visit))
    :ann_switches(entry) => house.ann.send(Server.answers.set_entry(visit, entry))
    :bo_withdraws => house.bo.send(Server.answers.withdraw(visit, ""))
  }
}

// It gives just those visits on the reader's first screen that share some of its hours.
fn expect_to_fit(letter: Letter, shown: Agenda) {
  off = shown.called_off.first_where(it => letter.subject.ends_with(it.slot.text()))?.slot
    else panic("no such visit")
  others = shown.coming.filter(it => it.slot.from < off.to and off.from < it.slot.to)
  expect letter.text.contains("nobody may come in") == others.is_empty()
  expect letter.subject.contains("another visit") != others.is_empty()
  expect letter.text.lines().count(line => line.starts_with("Flat ") and line.contains(": "))
    == others.size
  for other in others {
    way_in = other.ways_in[0]
    said = if way_in.is_awaited { "hasn't said yes yet" } else { way_in.entry.label() }
    expect letter.text.contains(
      "{other.status.label()}: {other.job.title}, {other.slot.text()}\nFlat {way_in.flat}: {said}"
    )
  }
}
