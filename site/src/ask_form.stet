// The form in which the landlord asks a repair's flats about some times.
import calls
import time
import widgets/toasts
import ../../share/slot { ClockTime, Slot, day_begins, day_ends }
import ../../src/plan { Plan }
import ../../src/requests { Start, Starts }

// One of the form's three times, which is left out while it has no day.
pub data Choice { day: time.Date? = none, from: ClockTime = day_begins }

pub fn no_choices() -> List<Choice> { List.filled(3, Choice {}) }

// Puts a time in the first free place, or else the last, and returns that field's id.
pub fn fill_in(edit choices: List<Choice>, wanted: Slot) -> Text {
  from = ClockTime.of(wanted.from) else panic("a hint's time is inside an offer")
  choice = Choice { day: wanted.day, from }
  index = choices.find(choice) else choices.find_where(it => it.day is none) else choices.size - 1
  choices[index] = choice
  "ask-day-{index}"
}

pub view AskForm(plan: Plan, has_request: Bool, edit choices: List<Choice>) {
  live decision = calls.deciding_on(plan)
  live minutes = plan.job.minutes

  fn ask() {
    chosen = @choices.filter_map(it => Start { day: try it.day, from: it.from })
    starts = Starts.of(chosen) else fail calls.invalid("Choose a day for at least one time.")
    await Server.requests.ask(@decision.seen, starts)
    @choices = no_choices()
    toasts.show("Asked. The tenants will be told.", kind: :success)
  }

  <form class="card ask" data-never-store="" on.submit={await ask()}>
    <p class="muted">
      "Choose up to three times. Asking holds no hours."
      if has_request {
        " Asking again ends the present request, and its answers go."
      }
    </p>
    <div class="columns">
      for index, name in ["First", "Second", "Third"] key index {
        <div class="pair">
          <label>
            "{name} day"
            <input id="ask-day-{index}" type="date" value={edit @choices[index].day}/>
          </label>
          <label>
            "{name} time"
            <select value={edit @choices[index].from}>
              for from in slot.steps(day_begins, day_ends - @minutes) {
                <option value="{from}">
                  "{slot.clock_text(from)}–{slot.clock_text(from + @minutes)}"
                </option>
              }
            </select>
          </label>
        </div>
      }
    </div>
    <footer><button>"Ask the flats"</button></footer>
  </form>
}
