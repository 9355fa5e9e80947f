// The flats and who lives in them. A tenant sees just their own.
import avatar { Avatar }
import icons { Icon }
import widgets/dialog
import widgets/toasts
import ../../share/flat { Flat }
import ../../src/account
import ../../src/house_settings
import ../../src/notice
import ../../src/people { Tenant }
import ./house_form { HouseForm }
import ./layout { Field, Shell }
import ./notice_panel { NoticePanel }

view FlatsScreen() at "/flats" in Shell {
  live me = await Server.account.me()
  live house = await Server.house_settings.details()
  live tenants = await Server.people.tenants()
  live notices = await Server.notice.list()
  live is_landlord = @me.flat is none
  live heading = if @is_landlord { "Flats" } else { "My flat" }

  <title>{@heading}</title>
  <h1>{@heading}</h1>
  <div class="columns">
    for terms in @notices {
      flat = terms.flat
      <article class="card stack flat-card flat-{flat}">
        <h2>{@house.flat_name(flat)}</h2>
        <Tenants
          flat={flat}
          tenants={@tenants.filter(it => it.flat == flat)}
          is_landlord={@is_landlord}
        />
        <NoticePanel terms={terms} is_landlord={@is_landlord}/>
      </article>
    }
  </div>
  if @is_landlord {
    <section>
      <h2>"The house"</h2>
      <HouseForm house={@house}/>
    </section>
  }
}

view Tenants(flat: Flat, tenants: List<Tenant>, is_landlord: Bool) {
  var is_inviting = false

  if tenants.is_empty() { <p class="muted">"Nobody lives here yet."</p> }
  <ul class="list tenants">
    for tenant in tenants {
      <li>
        <Avatar name={tenant.name}/>
        <div>
          {tenant.name}
          if tenant.is_invited { " " <span class="badge">"Invited"</span> }
          <small>{tenant.email}</small>
        </div>
        if is_landlord { <RemoveButton tenant={tenant}/> }
      </li>
    }
  </ul>
  if is_landlord {
    <button aria-label="Invite a tenant to flat {flat}" on.click={@is_inviting = true}>
      <Icon name={icons.user_plus}/>
      "Invite a tenant"
    </button>
  }
  if @is_inviting {
    <InviteDialog flat={flat} on.close={@is_inviting = false}/>
  }
}

view RemoveButton(tenant: Tenant) {
  if tenant.is_invited {
    <button
      class="ghost small"
      aria-label="Uninvite {tenant.name}"
      on.click={await Server.people.cancel_invitation(tenant.id)}
    >
      "Uninvite"
    </button>
  } else {
    <button
      class="ghost small"
      aria-label="Move {tenant.name} out"
      on.click={
        detail = "Their account is closed. The flat's offers are cleared, and its coming visits are called off."
        if await dialog.confirm(
          "Has {tenant.name} moved out?",
          detail: detail,
          accept: "Move them out",
          is_destructive: true,
        ) {
          await Server.people.move_out(tenant.id)
        }
      }
    >
      "Move out"
    </button>
  }
}

view InviteDialog(flat: Flat, on.close) {
  <dialog.Dialog aria-label="Invite a tenant" on.close={on.close()}>
    <form
      on.submit={
        await Server.people.invite(flat, form)
        toasts.show("The invitation is on its way.", kind: :success)
        on.close()
      }
    >
      <h2>"Invite a tenant"</h2>
      <p class="muted">"They'll get an email with a link to choose their own password."</p>
      <Field label="Their name" name="name" required autocomplete="off"/>
      <Field label="Their email" name="email" type="email" required autocomplete="off"/>
      <footer>
        <button type="button" on.click={on.close()}>"Cancel"</button>
        <button class="primary">"Send invitation"</button>
      </footer>
    </form>
  </dialog.Dialog>
}
