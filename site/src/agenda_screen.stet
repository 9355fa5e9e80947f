// The first screen. The landlord sees the whole house's repairs, and a tenant their own flat's.
import icons { Icon }
import ../../share/house { House }
import ../../share/job { length_text }
import ../../src/account
import ../../src/agenda { WaitingRepair }
import ../../src/house_settings
import ../../src/notice
import ../../src/people
import ../../src/request_cards
import ../../src/visit_card { VisitCard }
import ./job_facts { JobFacts }
import ./layout { Shell }
import ./request_panel { RequestPanel }
import ./visit_panel { VisitPanel }
import ../../share/slot

view AgendaScreen() at "/" in Shell {
  live me = await Server.account.me()
  live house = await Server.house_settings.details()
  live agenda = await Server.agenda.mine()
  live requests = await Server.request_cards.mine()
  live tenants = await Server.people.tenants()
  live notices = await Server.notice.list()
  live is_landlord = @me.flat is none
  live visited = @agenda.waiting.filter(repair => repair.last_visit?.status == :over)
  live unvisited = @agenda.waiting.filter(repair => repair.last_visit?.status != :over)
  live heading = if @is_landlord { "Repairs" } else { "Visits" }

  <title>{@heading}</title>
  <header>
    <hgroup>
      <h1>{@heading}</h1>
      if @me.flat is some(flat) { <p>"{@house.flat_name(flat)}, {@house.name}"</p> }
    </hgroup>
    if @is_landlord {
      <a class="button primary" href="/repairs/new"><Icon name={icons.plus}/>"New repair"</a>
    } else {
      <a class="button" href="/calendar"><Icon name={icons.calendar_plus}/>"Offer times"</a>
    }
  </header>
  if @tenants.is_empty() {
    <p class="alert">
      <span>
        "To begin, "
        <a href="/flats">"check the time zone and invite your tenants"</a>
        ". They can then offer times."
      </span>
    </p>
  }
  if @notices.any(terms => terms.may_accept) {
    <p class="alert warning">
      <a href="/flats">"A change of notice is waiting for your answer."</a>
    </p>
  }
  if not @requests.is_empty() {
    <section class="requests">
      <h2>"Would these times suit?"</h2>
      for card in @requests { <RequestPanel card={card} house={@house}/> }
    </section>
  }
  <div class="columns agenda">
    <section class="wide coming">
      <h2>"Coming up"</h2>
      if @agenda.coming.is_empty() { <p class="empty">"No visit is reserved."</p> }
      for card in @agenda.coming {
        <VisitPanel card={card} house={@house} is_landlord={@is_landlord}/>
      }
      if not @agenda.called_off.is_empty() { <CalledOff cards={@agenda.called_off}/> }
    </section>
    <section class="waiting">
      <h2>"Waiting for a time"</h2>
      if @unvisited.is_empty() { <p class="empty">"No repair is waiting for a time."</p> }
      for repair in @unvisited {
        <WaitingCard repair={repair} house={@house} is_landlord={@is_landlord}/>
      }
      if not @visited.is_empty() { <h2>"Visited, and still open"</h2> }
      for repair in @visited {
        <WaitingCard repair={repair} house={@house} is_landlord={@is_landlord}/>
      }
    </section>
  </div>
}

view CalledOff(cards: List<VisitCard>) {
  <h2>"Called off"</h2>
  <ul class="list called-off">
    for card in cards {
      <li>
        <div>
          <span><del>{card.slot.text()}</del> " {card.job.title}"</span>
          <small>{card.why_off}</small>
        </div>
      </li>
    }
  </ul>
}

view WaitingCard(repair: WaitingRepair, house: House, is_landlord: Bool) {
  <article class="card stack repair">
    <h3>
      if is_landlord {
        <a href="/repairs/{repair.id}">{repair.job.title}</a>
      } else {
        {repair.job.title}
      }
    </h3>
    <JobFacts job={repair.job} house={house}/>
    if repair.last_visit is some(last) and last.status is :over {
      <p class="status">
        "The visit on {slot.day_text(last.slot.day)} is over. "
        if is_landlord { "Close this, or reserve another." } else { "There may be another." }
      </p>
    } else if is_landlord {
      if repair.earliest is some(earliest) {
        <p class="status success">"Could be done {earliest.text()}"</p>
      } else {
        <p class="status warning">"No time suits every flat yet"</p>
      }
    } else if repair.earliest is not none {
      <p class="status">"No visit is reserved yet. Offering more times may help."</p>
    } else {
      <p class="status warning">
        <a href="/calendar">"Please offer at least {length_text(repair.job.minutes)} in one go"</a>
      </p>
    }
  </article>
}
