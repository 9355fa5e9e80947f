// The landlord sees every flat's offers here, and a tenant sees and changes their own.
import calls
import icons { Icon }
import router
import time
import widgets/dialog
import ../../share/slot { Slot }
import ../../src/account
import ../../src/calendar { OfferedTime, OpenYes, Week }
import ../../src/house_settings
import ../../src/offers
import ./layout { Shell }
import ./offer_dialog { OfferDialog }
import ./week_chart { EntryIcon, Legend, WeekChart, WeekPicker }

view CalendarScreen(from: time.Date? = none) at "/calendar" in Shell {
  live me = await Server.account.me()
  live house = await Server.house_settings.details()
  live week = await Server.calendar.week(from)
  live is_tenant = @me.flat is not none
  live heading = if @is_tenant { "My times" } else { "Calendar" }
  var offering: Slot? = none

  <title>{@heading}</title>
  <header>
    <hgroup>
      <h1>{@heading}</h1>
      <p>
        if @is_tenant {
          "Drag along a day to say when someone may come in. Your neighbours can't see this."
        } else {
          "When each flat is happy for someone to come in."
        }
      </p>
    </hgroup>
    if @is_tenant {
      <button
        class="primary"
        on.click={@offering = Slot { day: @week.days[1].date, from: 9 * 60, to: 17 * 60 }}
      >
        <Icon name={icons.plus}/>
        "Offer a time"
      </button>
    }
  </header>
  <div class="card stack">
    <WeekPicker week={@week} on.turn={router.replace("/calendar?from={value}")}/>
    <WeekChart week={@week} house={@house} is_editable={@is_tenant} on.pick={@offering = value}/>
    <Legend flats={@week.days[0].lanes.map(lane => lane.flat)} house={@house}/>
  </div>
  if @is_tenant { <OwnOffers week={@week}/> }
  if @offering is some(suggested) {
    <OfferDialog suggested={suggested} on.close={@offering = none}/>
  }
}

view OwnOffers(week: Week) {
  live offered = week.days.flat_map(day => day.lanes.flat_map(lane => copy lane.offers))
  live yeses = week.days.flat_map(day => copy day.yeses)

  <section>
    <h2>"On offer in these seven days"</h2>
    if @offered.is_empty() and @yeses.is_empty() {
      <p class="empty">"Nothing yet, so no visit can be reserved for your flat on these days."</p>
    }
    <ul class="list offers">
      for offer in @offered key (offer.slot.text(), offer.entry.name) { <OfferRow offer={offer}/> }
    </ul>
    if not @yeses.is_empty() {
      <h3>"Asked times that your flat has said yes to"</h3>
      <ul class="list yeses">
        for yes in @yeses key (yes.repair_id, yes.slot.text()) { <YesRow yes={yes}/> }
      </ul>
    }
  </section>
}

view YesRow(yes: OpenYes) {
  <li>
    <EntryIcon entry={yes.entry}/>
    <div>
      <b>{yes.slot.text()}</b>
      <small class="sentence">
        "{yes.entry.label()}, for {yes.title} alone. It's not reserved yet"
      </small>
    </div>
    <a
      class="button ghost small"
      href="/"
      aria-label="Change your answer for {yes.title}, {yes.slot.text()}"
    >
      "Change"
    </a>
  </li>
}

view OfferRow(offer: OfferedTime) {
  live decision = calls.deciding_on(offer)
  live visits = offer.visits.map(visit => "{visit.title} ({visit.slot.hours_text()})").join(", ")

  fn take_back() {
    is_sure = offer.visits.is_empty()
      or await dialog.confirm(
        "Take back this time, and call off what's in it?",
        detail: "This withdraws your permission for {@visits}.",
        accept: "Take it back",
        decline: "Keep it",
        is_destructive: true,
      )
    if is_sure { await Server.offers.take_back(@decision.seen) }
  }

  <li>
    <EntryIcon entry={offer.entry}/>
    <div>
      <b>{offer.slot.text()}</b>
      <small class="sentence">
        {offer.entry.text(offer.is_for_one_visit)}
        if not offer.visits.is_empty() { ". Reserved for {@visits}" }
      </small>
    </div>
    <button
      class="ghost small"
      aria-label="Take back {offer.slot.text()}"
      on.click={await take_back()}
    >
      "Take back"
    </button>
  </li>
}
