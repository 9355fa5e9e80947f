// A mail that a visit is off, when the reader's flat has another in those hours. Times are on
// Thursday 4 March.
import server/scenarios { Checkpoint, checkpoint, last_as_reply, set_peer, wait }
import ./added_flats { Leak, reserved_leak }
import ./answers
import ./booking { reserve_at }
import ./declined_hours { cancel }
import ./letters { Letter }
import ./main { play }
import ./offers { offer }
import ./repairs { add_repair }

with scenarios

// The mails that say a visit is off, once there's been time for held-up ones to go.
fn off_mails_to(name: Str, since: Checkpoint) -> List<Letter> {
  wait(1h)
  since.outgoing_calls("MAIL {name}@example.com")
    .map(call => {
      mail = last_as_reply([copy call])
      Letter { subject: mail.header("subject"), text: mail.body.replace("\r", "") }
    })
    .filter(letter => letter.text.contains("This visit is off"))
}

// Ann allows the key all day. The leak's visit was cancelled while the relay was down, and that has
// just come back.
fn cancelled_in_outage() -> (Leak, Checkpoint) {
  house = reserved_leak()
  offer(house.ann, 4, 9, 17, entry: :key)
  wait(30s)
  set_peer("smtp", :down)
  cancel(house.visit)
  wait(2h)
  set_peer("smtp", :ok)
  (house, checkpoint())
}

fn plain_letter() -> Letter {
  Letter {
    subject: "Called off: Leak, Thu 4 Mar, 10:00–12:00",
    text: """
      Thu 4 Mar, 10:00–12:00
      Leak (Flat 1)

      This visit is off, so nobody may come in. The landlord cancelled it.

      https://app.example

      """,
  }
}

test "a held-up mail that a visit is off gives the one that's been confirmed in its place" {
  play(() => {
    (house, since) = cancelled_in_outage()
    house.ann.send(Server.answers.say_yes(reserve_at(house.leak, 4, 10)))
    expect off_mails_to("ann", since) == [
      Letter {
        subject: "Called off (but there's another visit): Leak, Thu 4 Mar, 10:00–12:00",
        text: """
          Thu 4 Mar, 10:00–12:00
          Leak (Flat 1)

          This visit is off. The landlord cancelled it.

          But your flat has another visit in those hours:

          Confirmed: Leak, Thu 4 Mar, 10:00–12:00
          Flat 1: use the key

          https://app.example

          """,
      },
    ]
  })
}

test "it gives another repair's visit that overlaps, but not one that only touches" {
  hour = each(11, 12)
  play(() => {
    (_, since) = cancelled_in_outage()
    _ = reserve_at(add_repair("Lock", [1]), 4, hour)
    letters = off_mails_to("ann", since)
    if hour == 12 {
      expect letters == [plain_letter()]
    } else {
      expect letters is [letter]
        and letter.text.contains("Confirmed: Lock, Thu 4 Mar, 11:00–13:00\nFlat 1: use the key")
    }
  })
}

test "it says nothing of a neighbour's visits" {
  play(() => {
    Leak { visit, .. } = reserved_leak()
    wait(30s)
    set_peer("smtp", :down)
    _ = reserve_at(add_repair("Window", [2]), 4, 14)
    cancel(visit)
    _ = reserve_at(add_repair("Tap", [2]), 4, 10)
    wait(5m)
    set_peer("smtp", :ok)
    expect off_mails_to("ann", checkpoint()) == [plain_letter()]
  })
}
