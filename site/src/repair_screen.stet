// One repair, for the landlord, with its visit, the times that it could have, and its past.
import icons { Icon }
import time
import ../../src/house_settings
import ../../src/repairs
import ../../src/suggestions
import ../../src/visit_card { VisitCard }
import ./ask_form { AskForm }
import ./job_facts { JobFacts }
import ./layout { Shell }
import ./progress_panel { ProgressPanel }
import ./time_finder { TimeFinder }
import ./visit_panel { StatusBadge, VisitPanel }

view RepairScreen(id: Text, from: time.Date? = none) at "/repairs/{id}" in Shell {
  live house = await Server.house_settings.details()
  live repair = await Server.repairs.one(id)
  live found = await Server.suggestions.for_repair(id, from)
  live standing = @repair.visits.filter(card => card.status.is_standing())
  live earlier = @repair.visits.filter(card => not card.status.is_standing())
  var choices = ask_form.no_choices()

  <title>{@repair.plan.job.title}</title>
  <header>
    <hgroup class="job-heading">
      <h1>{@repair.plan.job.title}</h1>
      <JobFacts job={@repair.plan.job} house={@house}/>
    </hgroup>
    if @repair.is_closed {
      <button on.click={await Server.repairs.set_closed(id, false)}>"Reopen"</button>
    } else {
      <a class="button" href="/repairs/{id}/edit"><Icon name={icons.pencil}/>"Edit"</a>
      if @standing.is_empty() {
        <button on.click={await Server.repairs.set_closed(id, true)}>
          <Icon name={icons.check}/>"Close repair"
        </button>
      }
    }
  </header>
  for card in @standing {
    <VisitPanel card={card} house={@house} is_landlord={true} is_brief={true}/>
  }
  if @repair.request is some(request) {
    <ProgressPanel
      plan={@repair.plan}
      request={request}
      house={@house}
      has_visit={not @standing.is_empty()}
    />
  }
  if @repair.is_closed {
    <p class="alert">"This repair is closed."</p>
  } else {
    <section>
      <h2>
        if @standing.is_empty() { "Find a time" } else { "Change the time" }
      </h2>
      if not @repair.visits.is_empty() {
        <p class="muted">
          "Permission doesn't carry over, so each flat will have to say yes to the new time."
        </p>
      }
      <TimeFinder
        plan={@repair.plan}
        found={@found}
        house={@house}
        visit={@standing.first()?.slot}
        on.fill={Window.focus(ask_form.fill_in(edit @choices, value))}
      />
    </section>
    <section>
      <h2>"Ask about a time"</h2>
      <AskForm
        plan={@repair.plan}
        has_request={@repair.request is not none}
        choices={edit @choices}
      />
    </section>
  }
  if not @earlier.is_empty() { <EarlierVisits cards={@earlier.reversed()}/> }
}

view EarlierVisits(cards: List<VisitCard>) {
  <section>
    <h2>"Earlier visits"</h2>
    <ul class="list earlier">
      for card in cards {
        <li>
          <div><b>{card.slot.text()}</b> <small>{card.why_off}</small></div>
          <StatusBadge status={card.status}/>
        </li>
      }
    </ul>
  </section>
}
