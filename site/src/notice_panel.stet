// A flat's agreed notice, with any change that one side has proposed to the other.
import calls
import ../../share/flat { Flat }
import ../../share/notice_hours { NoticeHours, notice_text }
import ../../src/notice { FlatNotice }

const choices: List<NoticeHours> = [2, 4, 12, 24, 48, 72, 120, 168, 336]

pub view NoticePanel(terms: FlatNotice, is_landlord: Bool) {
  live decision = calls.deciding_on(terms)
  var is_proposing = false

  <div class="notice stack">
    <div class="row">
      <p>"Agreed notice: " <b>{notice_text(terms.agreed)}</b></p>
      if terms.proposed is none and not @is_proposing {
        <button
          class="ghost small end"
          aria-label="Change notice for flat {terms.flat}"
          on.click={@is_proposing = true}
        >
          "Change"
        </button>
      }
    </div>
    if terms.proposed is some(hours) {
      <div class="alert stack" class.warning={terms.may_accept}>
        if terms.may_accept {
          <p>
            "{if is_landlord { "The flat" } else { "Your landlord" }} proposes {notice_text(hours)}."
          </p>
          <div class="row">
            <button class="small" on.click={await Server.notice.accept(@decision.seen)}>
              "Accept {notice_text(hours)}"
            </button>
            <button class="ghost small" on.click={await Server.notice.decline(@decision.seen)}>
              "Decline"
            </button>
          </div>
        } else {
          <p>
            "Waiting for {if is_landlord { "the flat" } else { "your landlord" }} to accept {notice_text(hours)}."
          </p>
          <button class="small" on.click={await Server.notice.decline(@decision.seen)}>
            "Drop the proposal"
          </button>
        }
      </div>
    } else if @is_proposing {
      <ProposalForm flat={terms.flat} agreed={terms.agreed} on.close={@is_proposing = false}/>
    }
  </div>
}

view ProposalForm(flat: Flat, agreed: NoticeHours, on.close) {
  // allow(unchecked-edit): the field only suggests a notice, and shows nothing that's saved.
  <form
    on.submit={
      await Server.notice.propose(flat, form)
      on.close()
    }
  >
    <label>
      "New notice"
      <select name="hours" value={if agreed == 48 { "24" } else { "48" }} autofocus>
        for hours in choices if hours != agreed {
          <option value="{hours}">{notice_text(hours)}</option>
        }
      </select>
    </label>
    <small class="muted">"Once it's accepted, it holds for visits reserved from then on."</small>
    <div class="row">
      <button>"Propose"</button>
      <button type="button" class="ghost" on.click={on.close()}>"Cancel"</button>
    </div>
  </form>
}
