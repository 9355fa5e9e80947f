// A repair's request as the landlord sees it, with every flat's answers.
import widgets/dialog
import ../../share/house { House }
import ../../src/plan { Plan }
import ../../src/progress { FlatAnswer, Progress, TimeProgress }
import ../../src/requests
import ./job_facts { FlatTag }
import ./reserving { reserving }

pub view ProgressPanel(plan: Plan, request: Progress, house: House, has_visit: Bool) {
  fn drop() {
    request_id = copy request.request_id
    is_sure = await dialog.confirm(
      "Drop this request?",
      detail: "Its answers go, and the tenants are told unless its times have passed.",
      accept: "Drop it",
      decline: "Keep it",
      is_destructive: true,
    )
    if is_sure { await Server.requests.drop(plan.repair_id, request_id) }
  }

  <section class="progress">
    <header>
      <h2>"Times that you've asked about"</h2>
      <button class="small" on.click={await drop()}>"Drop request"</button>
    </header>
    <div class="columns">
      for asked in request.times key asked.slot.text() {
        <TimeCard plan={plan} asked={asked} house={house} has_visit={has_visit}/>
      }
    </div>
  </section>
}

view TimeCard(plan: Plan, asked: TimeProgress, house: House, has_visit: Bool) {
  live booking = reserving(plan, has_visit)

  <article class="card stack asked-time">
    <h3>{asked.slot.text()}</h3>
    <ul class="list">
      for flat in asked.flats {
        <li>
          <FlatTag flat={flat.flat} house={house}/>
          <span class="end answer" class.danger={flat.answer == some(:no)}>
            {answer_text(flat)}
          </span>
        </li>
      }
    </ul>
    if asked.is_ready {
      <div class="row">
        <p class="status success">"Ready"</p>
        <button
          class="primary end"
          aria-label="Reserve {asked.slot.text()}"
          on.click={_ = await @booking.reserve(asked.slot)}
        >
          "Reserve"
        </button>
      </div>
    } else if asked.ruled_out is some(reason) {
      <p class="status danger">{reason}</p>
    } else if asked.flats.any(flat => flat.answer == some(:no)) {
      <p class="status danger">"A flat has said no"</p>
    } else {
      <p class="status warning">"Waiting for an answer"</p>
    }
  </article>
}

fn answer_text(flat: FlatAnswer) -> Text {
  answer = flat.answer
    else return if flat.is_offered { "offered, no answer" } else { "no answer yet" }
  if answer.entry() is some(entry) { "yes, {entry.label()}" } else { "no" }
}
