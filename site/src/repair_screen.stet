// One repair, for the landlord.
import icons { Icon }
import ../../src/house_settings
import ../../src/repairs
import ./job_facts { JobFacts }
import ./layout { Shell }

view RepairScreen(id: Text) at "/repairs/{id}" in Shell {
  live house = await Server.house_settings.details()
  live repair = await Server.repairs.one(id)

  <title>{@repair.plan.job.title}</title>
  <header>
    <hgroup class="job-heading">
      <h1>{@repair.plan.job.title}</h1>
      <JobFacts job={@repair.plan.job} house={@house}/>
    </hgroup>
    if @repair.is_closed {
      <button on.click={await Server.repairs.set_closed(id, false)}>"Reopen"</button>
    } else {
      <a class="button ghost" href="/repairs/{id}/edit"><Icon name={icons.pencil}/>"Edit"</a>
      <button on.click={await Server.repairs.set_closed(id, true)}>
        <Icon name={icons.check}/>"Close repair"
      </button>
    }
  </header>
  if @repair.is_closed { <p class="alert">"This repair is closed."</p> }
}
