// The screens where the landlord enters a repair and edits one.
import editing { Draft }
import router
import ../../share/flat { all_flats }
import ../../share/house { House }
import ../../share/job { Job, length_text }
import ../../share/slot { day_begins, day_ends, step }
import ../../src/house_settings
import ../../src/repairs
import ./job_facts { FlatTag }
import ./layout { Field, Shell }

view NewRepair() at "/repairs/new" in Shell {
  live house = await Server.house_settings.details()
  var draft = Draft<Job>.blank()

  <title>"New repair"</title>
  <h1>"New repair"</h1>
  <form
    class="card"
    edits={edit @draft}
    key={1}
    on.submit={
      id = await Server.repairs.add(form)
      router.push("/repairs/{id}")
    }
  >
    <JobFields job={edit @draft} house={@house}/>
    <footer>
      <button type="button" on.click={router.push("/")}>"Cancel"</button>
      <button class="primary">"Find a time"</button>
    </footer>
  </form>
}

view EditRepair(id: Text) at "/repairs/{id}/edit" in Shell {
  live house = await Server.house_settings.details()
  live repair = await Server.repairs.one(id)
  var draft = Draft.of(@repair.plan.job)

  <title>"Edit repair"</title>
  <h1>"Edit repair"</h1>
  if @repair.visits.first_where(card => card.status.is_standing()) is some(card) {
    <p class="alert">
      "This repair has a visit on {card.slot.text()}. You can add a flat that has offered that time. To take a flat off, or change the title or the length, cancel the visit first."
    </p>
  }
  <form
    class="card"
    edits={edit @draft}
    key={id}
    on.submit={
      await Server.repairs.update(id, form)
      router.push("/repairs/{id}")
    }
  >
    <JobFields job={edit @draft} house={@house}/>
    <footer>
      <button type="button" on.click={router.push("/repairs/{id}")}>"Cancel"</button>
      <button class="primary">"Save"</button>
    </footer>
  </form>
}

view JobFields(edit job: Draft<Job>, house: House) {
  <Field
    label="What needs doing"
    value={edit @job.title}
    placeholder="Fix the leaking ceiling"
    required
  />
  <fieldset name="flats">
    <legend>"Which flats do they have to get into?"</legend>
    for flat in all_flats {
      <label>
        <input type="checkbox" value="{flat}" checked={edit @job.flats}/>
        <FlatTag flat={flat} house={house}/>
      </label>
    }
  </fieldset>
  <div class="pair">
    <div>
      <label>
        "How long it takes"
        <select value={edit @job.minutes}>
          for minutes in slot.steps(step, day_ends - day_begins) {
            <option value="{minutes}">{length_text(minutes)}</option>
          }
        </select>
      </label>
    </div>
    <Field label="Who's coming" value={edit @job.worker} placeholder="If you know"/>
  </div>
  <div>
    <label>
      "Note for the tenants"
      <textarea value={edit @job.note} placeholder="The water will be off for an hour."></textarea>
    </label>
  </div>
}
