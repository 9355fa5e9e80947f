// The form in which a tenant offers a time.
import widgets/dialog
import widgets/toasts
import ../../share/slot { Slot, day_begins, day_ends, step }
import ../../src/offers
import ./layout { Field }

// `suggested` fills in the form to begin with.
pub view OfferDialog(suggested: Slot, on.close) {
  <dialog.Dialog aria-label="Offer a time" on.close={on.close()}>
    // allow(unchecked-edit): the fields only suggest a time, and show nothing that's saved.
    <form
      data-never-store=""
      on.submit={
        await Server.offers.add(form)
        toasts.show("Thank you. That time is on offer.", kind: :success)
        on.close()
      }
    >
      <h2>"Offer a time"</h2>
      <p class="muted">
        "Your landlord can reserve any repair inside it. You'll get your notice, and you can still withdraw."
      </p>
      <Field label="Day" name="day" type="date" value="{suggested.day}" required/>
      <div class="pair">
        <TimeField
          label="From"
          name="from"
          value="{suggested.from}"
          first={day_begins}
          last={day_ends - step}
        />
        <TimeField
          label="Until"
          name="to"
          value="{suggested.to}"
          first={day_begins + step}
          last={day_ends}
        />
      </div>
      <fieldset name="entry">
        <legend>"How will they get in?"</legend>
        <label>
          <input type="radio" name="entry" value="home" checked/> "Someone will be home"
        </label>
        <label><input type="radio" name="entry" value="key"/> "They may use the key"</label>
      </fieldset>
      <label>
        "Repeat"
        <select name="weeks" value="1">
          <option value="1">"Just this day"</option>
          for weeks in [2, 4, 8, 12] {
            <option value="{weeks}">"Weekly, for {weeks} weeks"</option>
          }
        </select>
      </label>
      <footer>
        <button type="button" on.click={on.close()}>"Cancel"</button>
        <button class="primary">"Offer this time"</button>
      </footer>
    </form>
  </dialog.Dialog>
}

view TimeField(label: Str, first: Int, last: Int, ...select) {
  <div>
    <label>
      {label}
      <select ...>
        for minutes in slot.steps(first, last) {
          <option value="{minutes}">{slot.clock_text(minutes)}</option>
        }
      </select>
    </label>
  </div>
}
