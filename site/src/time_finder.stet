// Where the landlord picks a time for a repair, from those that suit every flat it needs.
import calls
import router
import time
import ../../share/house { House }
import ../../share/job { length_text }
import ../../share/slot { Slot }
import ../../src/plan { Plan }
import ../../src/suggestions { Hint, Stretch, Suggestions }
import ./chosen_times { chosen_times, time_in, times_in }
import ./job_facts { FlatTag }
import ./reserving { reserving }
import ./week_chart { Legend, WeekChart, WeekPicker }

// `visit` is the time of the repair's visit to come. `on.fill` hears a hint's time, for the form
// that asks the flats.
pub view TimeFinder(plan: Plan, found: Suggestions, house: House, visit: Slot?, on.fill: Slot) {
  live has_visit = visit is not none
  live chosen = chosen_times(found, plan.job.minutes)
  live booking = reserving(plan, @has_visit)

  fn turn_to(first: time.Date) { router.replace("/repairs/{plan.repair_id}?from={first}") }

  // Otherwise a later week is only shown for as long as no earlier time suits.
  fn stay_on_week() {
    if found.week.earlier is not none { turn_to(found.week.days[0].date) }
  }

  fn look_at(shown: Slot) {
    if @chosen.keep(shown) { stay_on_week() }
  }

  fn reserve(choice: Slot) {
    look_at(choice)
    if await @booking.reserve(choice) { @chosen.clear() }
  }

  <div class="columns finder">
    <div class="card stack">
      <WeekPicker week={found.week} on.turn={turn_to(value)}/>
      <WeekChart week={found.week} house={house} fits={found.stretches.map(it => it.slot)}/>
      <Legend flats={plan.job.flats} house={house} has_fits={true}/>
    </div>
    <div class="card stack choices">
      for choice in @chosen.lost key choice.text() {
        <p class="alert warning" role="alert">
          if visit == choice {
            "{choice.text()} is now the visit's time."
          } else {
            "{choice.text()} no longer suits. Choose another time."
          }
        </p>
      }
      if found.hints.is_empty() {
        <h3>"Times that suit every flat"</h3>
        if found.stretches.is_empty() { <p class="muted">"There are none in these seven days."</p> }
        <ul class="list stretches">
          for stretch in found.stretches key row_key(found.stretches, stretch.slot) {
            times = times_in(stretch, plan.job.minutes)
            <StretchRow
              stretch={stretch.slot}
              times={times}
              shown={@chosen.shown_in(times)}
              on.look={look_at(value)}
              on.choose={
                @chosen.choose(time_in(stretch, value, plan.job.minutes), times)
                stay_on_week()
              }
              on.reserve={await reserve(value)}
            />
          }
        </ul>
        if found.next is some(next) {
          <a href="/repairs/{plan.repair_id}?from={next.day}">
            "More from {slot.day_text(next.day)}"
          </a>
        }
      } else {
        <h3>"No {if @has_visit { "other time" } else { "time" }} suits every flat yet"</h3>
        <ul class="list hints">
          for hint in found.hints {
            <HintRow hint={hint} minutes={plan.job.minutes} house={house} on.fill={on.fill(value)}/>
          }
        </ul>
      }
      <small class="muted">"These allow for each flat's notice and its other visits."</small>
    </div>
  </div>
}

// Its day and its place in that day. A row then keeps the focus, and any question that it's asking,
// as its stretch grows or shrinks.
fn row_key(stretches: [Stretch], own: Slot) -> (Text, Int) {
  ("{own.day}", stretches.count(it => it.slot.day == own.day and it.slot.from < own.from))
}

view StretchRow(
  stretch: Slot,
  times: List<Slot>,
  shown: Slot?,
  on.look: Slot,
  on.choose: Int,
  on.reserve: Slot,
) {
  <li>
    <form
      class="stretch"
      data-never-store=""
      on.submit={await on.reserve(shown else fail calls.invalid("Choose a time first."))}
    >
      <b>{slot.day_text(stretch.day)}</b>
      <select
        aria-label="Time in {stretch.text()}"
        value={shown?.from}
        on.focus={if shown is some(it) { on.look(it) }}
        on.change={if value is some(from) { on.choose(from) }}
      >
        if shown is none { <option value="">"Choose a time"</option> }
        for option in times key option.from {
          <option value="{option.from}">{option.hours_text()}</option>
        }
      </select>
      <button aria-label="Reserve in {stretch.text()}">"Reserve"</button>
    </form>
  </li>
}

view HintRow(hint: Hint, minutes: Int, house: House, on.fill: Slot) {
  <li>
    <div>
      <FlatTag flat={hint.flat} house={house}/>
      <small>
        if hint.has_offered {
          "Has offered enough time."
        } else {
          "Has no stretch of {length_text(minutes)} to spare."
        }
        if hint.if_offered is some(wanted) { " Ask them about {wanted.text()}, which would work." }
      </small>
    </div>
    if hint.if_offered is some(wanted) {
      <button
        class="small"
        aria-label="Fill in {wanted.text()} for {house.flat_name(hint.flat)}"
        on.click={on.fill(wanted)}
      >
        "Fill in"
      </button>
    }
  </li>
}
