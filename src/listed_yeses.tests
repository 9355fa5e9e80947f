// "My times" lists a flat's yeses to asked times.
import calls { Seen }
import test_tabs { BrowserTab, css }
import server/scenarios { TestClient, wait }
import ./added_flats { Leak, reserved_leak }
import ./booking { reserve_at }
import ./declined_hours { drop_request }
import ./main { play }
import ./offers { offered_times }
import ./repairs { add_repair }
import ./replies { reply }
import ./requests { ask_about, at }

with scenarios, test_tabs

// Bo has allowed the key for the tap on Friday at 14:00, and has taken back his only offer.
fn only_a_yes() -> (Leak, Text) {
  (house, tap) = (reserved_leak(), add_repair("Tap", [2]))
  ask_about(tap, [at(14, day: 5)])
  reply(house.bo, tap, :key)
  house.bo.send(Server.offers.take_back(Seen.of(offered_times(house.bo)[0])))
  (house, tap)
}

fn says_none_can_be_reserved(tab: BrowserTab) -> Bool {
  tab.has_text(css("main"), "no visit can be reserved")
}

test "a yes is listed for its own flat, with a link to where it's changed" {
  play(() => {
    (house, _) = only_a_yes()
    tab = house.bo.open_tab("/calendar")
    expect not says_none_can_be_reserved(tab)
    expect tab.texts(css(".yeses b")) == ["Fri 5 Mar, 14:00–16:00"]
    expect tab.texts(css(".yeses small")) == ["use the key, for Tap alone. It's not reserved yet"]
    expect not house.ann.open_tab("/calendar").has_text(css("main"), "Tap")

    tab.click("Change your answer for Tap, Fri 5 Mar, 14:00–16:00")
    tab.click("No: Tap, Fri 5 Mar, 14:00–16:00")
    tab.click("My times")
    expect tab.count(css(".yeses li")) == 0 and says_none_can_be_reserved(tab)
  })
}

test "it goes when its request is dropped, and its hours are listed once if it's reserved" {
  is_reserved = each(false, true)
  play(() => {
    (house, tap) = only_a_yes()
    tab = house.bo.open_tab("/calendar")
    if is_reserved { _ = reserve_at(tap, 5, 14) } else { drop_request(house.bo, tap) }
    wait(3s)
    expect tab.texts(css("section li b"))
      == if is_reserved { ["Fri 5 Mar, 14:00–16:00"] } else { [] }
    expect tab.count(css(".yeses li")) == 0 and says_none_can_be_reserved(tab) != is_reserved
  })
}
