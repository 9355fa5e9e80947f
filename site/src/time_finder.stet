// Where the landlord picks a time for a repair, from those that suit every flat it needs.
import calls
import router
import time
import widgets/dialog
import widgets/toasts
import ../../share/house { House }
import ../../share/job { length_text }
import ../../share/slot { ClockTime, Slot }
import ../../src/booking { Plan }
import ../../src/suggestions { Hint, Stretch, Suggestions }
import ./job_facts { FlatTag }
import ./week_chart { Legend, WeekChart, WeekPicker }

// `on.fill` hears a hint's time, for the form that asks the flats.
pub view TimeFinder(plan: Plan, found: Suggestions, house: House, has_visit: Bool, on.fill: Slot) {
  <div class="columns finder">
    <div class="card stack">
      <WeekPicker
        week={found.week}
        on.turn={router.replace("/repairs/{plan.repair_id}?from={value}")}
      />
      <WeekChart week={found.week} house={house} fits={found.stretches.map(it => it.slot)}/>
      <Legend flats={plan.job.flats} house={house} has_fits={true}/>
    </div>
    <div class="card stack choices">
      if found.hints.is_empty() {
        <h3>"Times that suit every flat"</h3>
        if found.stretches.is_empty() { <p class="muted">"There are none in these seven days."</p> }
        <ul class="list stretches">
          for stretch in found.stretches key stretch.slot.text() {
            <StretchRow plan={plan} stretch={stretch} has_visit={has_visit}/>
          }
        </ul>
        if found.next is some(next) {
          <a href="/repairs/{plan.repair_id}?from={next.day}">
            "More from {slot.day_text(next.day)}"
          </a>
        }
      } else {
        <h3>"No {if has_visit { "other time" } else { "time" }} suits every flat yet"</h3>
        <ul class="list hints">
          for hint in found.hints {
            <HintRow hint={hint} minutes={plan.job.minutes} house={house} on.fill={on.fill(value)}/>
          }
        </ul>
      }
      <small class="muted">"These allow for each flat's notice and its other visits."</small>
    </div>
  </div>
}

view StretchRow(plan: Plan, stretch: Stretch, has_visit: Bool) {
  live decision = calls.deciding_on(plan)
  live day = stretch.slot.day

  fn reserve(from: ClockTime) {
    if has_visit and not await confirm_change(@day, from) { return }
    await Server.booking.reserve(@decision.seen, @day, from)
    toasts.show("Reserved. The tenants will be told.", kind: :success)
  }

  <li>
    <form class="stretch" data-never-store="" on.submit={await reserve(form)}>
      <b>{slot.day_text(@day)}</b>
      <select name="from" aria-label="Time in {stretch.slot.text()}">
        for from in stretch.starts {
          <option value="{from}">
            {Slot { day: @day, from, to: from + plan.job.minutes }.hours_text()}
          </option>
        }
      </select>
      <button aria-label="Reserve in {stretch.slot.text()}">"Reserve"</button>
    </form>
  </li>
}

pub fn confirm_change(day: time.Date, from: ClockTime) -> Bool {
  await dialog.confirm(
    "Change the visit to {slot.day_text(day)} at {slot.clock_text(from)}?",
    detail: "Its present time is called off straight away, and the new one isn't confirmed until every flat has said yes to it.",
    accept: "Change the time",
  )
}

view HintRow(hint: Hint, minutes: Int, house: House, on.fill: Slot) {
  <li>
    <div>
      <FlatTag flat={hint.flat} house={house}/>
      <small>
        if hint.has_offered {
          "Has offered enough time."
        } else {
          "Has no stretch of {length_text(minutes)} to spare."
        }
        if hint.if_offered is some(wanted) { " Ask them about {wanted.text()}, which would work." }
      </small>
    </div>
    if hint.if_offered is some(wanted) {
      <button
        class="small"
        aria-label="Fill in {wanted.text()} for {house.flat_name(hint.flat)}"
        on.click={on.fill(wanted)}
      >
        "Fill in"
      </button>
    }
  </li>
}
