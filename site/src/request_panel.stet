// A request on a tenant's first screen, where they answer each time for their flat.
import ../../share/answer { Answer }
import ../../share/house { House }
import ../../src/replies
import ../../src/request_cards { AskedTime, RequestCard }
import ./job_facts { JobFacts }

pub view RequestPanel(card: RequestCard, house: House) {
  <article class="card stack request">
    <h3>{card.job.title}</h3>
    <JobFacts job={card.job} house={house}/>
    <ul class="list asked">
      for index, asked in card.times key index {
        <TimeRow
          asked={asked}
          title={card.job.title}
          on.answer={await Server.replies.give(card.repair_id, card.id, index, value)}
        />
      }
    </ul>
    <small class="muted">
      "None of these is reserved yet. A yes is for this repair alone, at exactly that time. A no takes back your offers and earlier yeses for those hours, but doesn't call off a visit that you have then. Your neighbours can't see your answers."
    </small>
  </article>
}

view TimeRow(asked: AskedTime, title: Str, on.answer: Answer) {
  <li>
    <div>
      <b>{asked.slot.text()}</b>
      if not asked.may_answer { <small>"It's too late to answer, given your notice."</small> }
    </div>
    <div class="segmented" role="group" aria-label="{title}, {asked.slot.text()}">
      for answer in Answer.all {
        <button
          aria-label="{answer.label()}: {title}, {asked.slot.text()}"
          aria-pressed={asked.answer == some(answer)}
          disabled={not asked.may_answer}
          on.click={await on.answer(answer)}
        >
          {answer.label()}
        </button>
      }
    </div>
  </li>
}
