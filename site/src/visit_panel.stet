// One visit that's still to come, with what the landlord or a tenant can do about it.
import icons { Icon }
import widgets/dialog
import widgets/toasts
import ../../share/house { House }
import ../../share/slot
import ../../share/status { Status }
import ../../src/answers { Reason }
import ../../src/visit_card { VisitCard, WayIn }
import ./job_facts { FlatTag, JobFacts }
import ./week_chart { EntryIcon }

// On a repair's own screen, `is_brief` leaves out what's shown above it.
pub view VisitPanel(card: VisitCard, house: House, is_landlord: Bool, is_brief: Bool = false) {
  live day = card.slot.day

  <article class="card visit" class.unconfirmed={card.status is :unconfirmed}>
    <p class="leaf" aria-hidden="true">
      <span>{slot.weekday_text(@day)}</span>
      <b>"{@day.day}"</b>
      <span>{slot.month_text(@day)}</span>
    </p>
    <div class="stack">
      <div class="row">
        <h3>{card.slot.text()}</h3>
        <StatusBadge status={card.status}/>
      </div>
      if not is_brief {
        <h4>
          if is_landlord {
            <a href="/repairs/{card.repair_id}">{card.job.title}</a>
          } else {
            {card.job.title}
          }
        </h4>
        <JobFacts job={card.job} house={house} has_flats={not is_landlord}/>
      }
      if is_landlord {
        <LandlordPart card={card} house={house}/>
      } else if card.ways_in.first() is some(way_in) {
        <TenantPart card={card} way_in={way_in}/>
      }
    </div>
  </article>
}

pub view StatusBadge(status: Status) {
  <span
    class="badge"
    class.success={status is :confirmed}
    class.warning={status is :unconfirmed}
    class.danger={status is :called_off}
  >
    {status.label()}
  </span>
}

view LandlordPart(card: VisitCard, house: House) {
  var is_cancelling = false

  <ul class="ways-in">
    for way_in in card.ways_in {
      <li>
        <FlatTag flat={way_in.flat} house={house}/>
        if way_in.is_awaited {
          <span class="warning"><Icon name={icons.hourglass}/>"hasn't said yes yet"</span>
        } else {
          <span><EntryIcon entry={way_in.entry}/>{way_in.entry.label()}</span>
        }
      </li>
    }
  </ul>
  <div class="row">
    <button
      class="small"
      aria-label="Cancel the visit for {card.job.title}"
      on.click={@is_cancelling = true}
    >
      "Cancel visit"
    </button>
  </div>
  if @is_cancelling {
    <ReasonDialog
      question="Cancel the visit on {card.slot.text()}?"
      detail="Its tenants will be told, and can read your reason. Any new time will need a yes from each flat."
      accept="Cancel it"
      on.accept={await Server.answers.cancel(card.id, value)}
      on.close={@is_cancelling = false}
    />
  }
}

view TenantPart(card: VisitCard, way_in: WayIn) {
  var is_withdrawing = false

  if way_in.is_awaited {
    <p class="alert warning">
      "This is a new time, so nobody may come in unless you say yes to it."
    </p>
  } else if card.status is :unconfirmed {
    <p class="alert">"Your flat has said yes. It's confirmed once every flat has."</p>
  }
  <p class="way-in">
    <EntryIcon entry={way_in.entry}/>"Getting in: {way_in.entry.text(way_in.is_for_one_visit)}"
  </p>
  <div class="row">
    if way_in.is_awaited {
      <button
        class="primary"
        aria-label="Say yes to {card.slot.text()}"
        on.click={await Server.answers.say_yes(card.id)}
      >
        "Yes, that suits"
      </button>
    }
    <button aria-label="Withdraw from {card.slot.text()}" on.click={@is_withdrawing = true}>
      if way_in.is_awaited { "No, not then" } else { "Withdraw permission" }
    </button>
    if way_in.entry is :home {
      <button class="ghost" on.click={await Server.answers.set_entry(card.id, :key)}>
        "Use the key instead"
      </button>
    } else {
      <button class="ghost" on.click={await Server.answers.set_entry(card.id, :home)}>
        "I'll be home instead"
      </button>
    }
  </div>
  if @is_withdrawing {
    <ReasonDialog
      question="Withdraw from {card.slot.text()}?"
      detail="The visit is then off for every flat, and this time comes out of your offers. Your neighbours can't read your reason."
      accept="Withdraw"
      on.accept={await Server.answers.withdraw(card.id, value)}
      on.close={@is_withdrawing = false}
    />
  }
}

view ReasonDialog(question: Str, detail: Str, accept: Str, on.accept: Reason, on.close) {
  <dialog.Dialog aria-label={question} on.close={on.close()}>
    <form
      on.submit={
        await on.accept(form)
        toasts.show("The visit is off.")
        on.close()
      }
    >
      <h2>{question}</h2>
      <p class="muted">{detail}</p>
      <div>
        <label>"Reason, if you'd like to give one" <textarea name="value"></textarea></label>
      </div>
      <footer>
        <button type="button" on.click={on.close()}>"Keep the visit"</button>
        <button class="danger">{accept}</button>
      </footer>
    </form>
  </dialog.Dialog>
}
