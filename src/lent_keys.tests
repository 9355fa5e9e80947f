// All of these are on Thursday 4 March.
import server/scenarios { TestClient, kill, start }
import ./account { landlord }
import ./agenda
import ./answers
import ./booking { reserve_at }
import ./main { play }
import ./offers { offer, offered_times }
import ./people { tenant }
import ./repairs { add_repair }

with scenarios

// Ann is home from 9 to 17, but has pressed "Use the key instead" for this repair's visit at 10.
fn lent_at_ten(repair_id: Str) -> (TestClient, Text) {
  ann = tenant("ann", 1)
  offer(ann, 4, 9, 17)
  visit = reserve_at(repair_id, 4, 10)
  ann.send(Server.answers.set_entry(visit, :key))
  (ann, visit)
}

fn hours_offered(resident: TestClient) -> List<Text> {
  offered_times(resident).map(it => "{it.slot.hours_text()} {it.entry.name}")
}

test "the key's hours leave the offers when its visit is cancelled, even after a restart" {
  play(() => {
    (ann, visit) = lent_at_ten(add_repair("Tap", [1]))
    kill()
    start([])
    landlord().send(Server.answers.cancel(visit, ""))

    window = add_repair("Window", [1])
    expect reserve_at(window, 4, 10) fails e
      and e.message == "That time isn't on offer from Flat 1."
    expect hours_offered(ann) == ["09:00–10:00 home", "12:00–17:00 home"]
    waiting = landlord().send(Server.agenda.mine()).waiting
    expect waiting.first_where(it => it.id == window)?.earliest?.hours_text() == "12:00–14:00"
  })
}
