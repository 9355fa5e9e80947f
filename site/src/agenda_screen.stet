// The first screen. The landlord sees the whole house's repairs, and a tenant their own flat's.
import icons { Icon }
import ../../share/house { House }
import ../../src/account
import ../../src/agenda { WaitingRepair }
import ../../src/house_settings
import ./job_facts { JobFacts }
import ./layout { Shell }

view AgendaScreen() at "/" in Shell {
  live me = await Server.account.me()
  live house = await Server.house_settings.details()
  live agenda = await Server.agenda.mine()
  live is_landlord = @me.flat is none
  live heading = if @me.flat is some(flat) {
    "Visits to {@house.flat_name(flat)}"
  } else {
    "Repairs"
  }

  <title>{@heading}</title>
  <header>
    <h1>{@heading}</h1>
    if @is_landlord {
      <a class="button primary" href="/repairs/new"><Icon name={icons.plus}/>"New repair"</a>
    } else {
      <a class="button" href="/calendar"><Icon name={icons.calendar_plus}/>"Offer times"</a>
    }
  </header>
  <section class="waiting">
    <h2>"Waiting for a time"</h2>
    if @agenda.waiting.is_empty() { <p class="empty">"No repair is waiting for a time."</p> }
    for repair in @agenda.waiting {
      <WaitingCard repair={repair} house={@house} is_landlord={@is_landlord}/>
    }
  </section>
}

view WaitingCard(repair: WaitingRepair, house: House, is_landlord: Bool) {
  <article class="card stack repair">
    <h3>
      if is_landlord {
        <a href="/repairs/{repair.id}">{repair.job.title}</a>
      } else {
        {repair.job.title}
      }
    </h3>
    <JobFacts job={repair.job} house={house}/>
  </article>
}
