// What goes around the screens.
import icons { Icon }
import router
import widgets/dialog
import widgets/toasts
import widgets/tooltips
import ../../src/account
import ../../src/house_settings
import ./sign_in { SignInAgain }

// Goes around every screen.
pub view Layout(children: view()) {
  <title>"All Three Flats"</title>
  if Server.session_ended { <SignInAgain/> }

  // An invisible screen keeps its typing and its scroll position.
  <div class.signed-out={Server.session_ended}>children()</div>
  <dialog.ConfirmDialog/>
  <toasts.ToastList/>
  <tooltips.Tooltips/>

  // The last title wins, and the screen's may be private.
  if Server.session_ended { <title>"Sign in again"</title> }
}

// Goes around the screens that need no account.
pub view VisitorLayout(children: view()) in Layout { <main class="flow narrow">children()</main> }

// Goes around the landlord's and the tenants' screens.
pub view Shell(children: view()) in Layout {
  live me = await Server.account.me()
  live house = await Server.house_settings.details()
  live is_landlord = @me.flat is none
  live section = Text(router.segments().first() else "")

  // Shows what the others in the house have done meanwhile.
  task live { await Server.follow_changes() }

  <div class="shell">
    <header>
      <a class="brand" href="/"><Icon name={icons.door_open}/><span>{@house.name}</span></a>
      <nav>
        <NavLink href="/" icon={icons.wrench} is_current={@section is "" | "repairs"}>
          if @is_landlord { "Repairs" } else { "Visits" }
        </NavLink>
        <NavLink href="/calendar" icon={icons.calendar_days} is_current={@section == "calendar"}>
          if @is_landlord { "Calendar" } else { "My times" }
        </NavLink>
        <NavLink href="/record" icon={icons.scroll_text} is_current={@section == "record"}>
          "Record"
        </NavLink>
        <NavLink href="/flats" icon={icons.house} is_current={@section == "flats"}>
          if @is_landlord { "Flats" } else { "My flat" }
        </NavLink>
        <NavLink href="/account" icon={icons.user} is_current={@section == "account"}>
          "Account"
        </NavLink>
      </nav>
      <div class="row">
        <span class="muted wide-only">{@me.name}</span>
        <button class="ghost" on.click={Server.sign_out("/")}>"Sign out"</button>
      </div>
    </header>
    <main class="flow">children()</main>
  </div>
}

view NavLink(icon: icons.Drawing, is_current: Bool, children: view(), ...a) {
  <a aria-current={if is_current { "page" }} ...>
    <Icon name={icon}/>children()
  </a>
}

// An input and its label. If what's typed is refused, Stet puts the reason after the label, inside
// the div.
pub view Field(label: Str, ...input) {<div><label>{label} <input .../></label></div>}
