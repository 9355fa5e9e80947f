// What a Reserve button does, whether its time was found or asked about.
import calls
import time
import widgets/dialog
import widgets/toasts
import ../../share/slot { ClockTime, Slot }
import ../../src/booking
import ../../src/plan { Plan }

// Declare it in the view that has the button, so that it notices if the plan changes under that.
pub helper reserving(plan: Plan, has_visit: Bool) {
  live decision = calls.deciding_on(plan)

  // Returns false if the landlord would rather leave the visit where it is.
  pub fn reserve(choice: Slot) -> Bool {
    from = ClockTime.of(choice.from) else panic("it's inside an offer, or was asked for as one")
    if has_visit and not await confirm_change(choice.day, from) { return false }
    await Server.booking.reserve(@decision.seen, choice.day, from)
    toasts.show("Reserved. The tenants will be told.", kind: :success)
    true
  }
}

fn confirm_change(day: time.Date, from: ClockTime) -> Bool {
  await dialog.confirm(
    "Change the visit to {slot.day_text(day)} at {slot.clock_text(from)}?",
    detail: "Its present time is called off straight away, and the new one isn't confirmed until every flat has said yes to it.",
    accept: "Change the time",
  )
}
