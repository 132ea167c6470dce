// What the screens share.
import avatar { Avatar }
import icons { Icon }
import router
import widgets/dialog
import widgets/menus
import widgets/toasts
import widgets/tooltips
import ../../src/account
import ../../src/marks
import ./sign_in { SignInAgain }

// Goes around every screen.
pub view Layout(children: view()) {
  <title>"Station Rotation"</title>
  if Server.session_ended { <SignInAgain/> }

  // An invisible screen keeps its typing and its scroll position.
  <div class.signed-out={Server.session_ended}>children()</div>
  <dialog.ConfirmDialog/>
  <toasts.ToastList/>
  <tooltips.Tooltips/>

  // The last title wins, and the screen's may be private.
  if Server.session_ended { <title>"Sign in again"</title> }
}

// Goes around the screens that need an account.
pub view Shell(children: view()) in Layout {
  live me = await Server.account.me()

  task live { await Server.follow_changes() }

  <div class="shell">
    <header>
      <a class="brand" href="/"><Icon name={icons.refresh_cw}/>"Station Rotation"</a>
      <nav>
        <NavLink href="/" section="" icon={icons.layout_grid} label="Board"/>
        if @me.is_supervisor {
          <MarkingLink/>
        } else {
          <NavLink href="/me" section="me" icon={icons.hard_hat} label="My turns"/>
        }
        <NavLink
          href="/qualifications"
          section="qualifications"
          icon={icons.badge_check}
          label="Qualifications"
        />
        <NavLink href="/stations" section="stations" icon={icons.factory} label="Stations"/>
        if @me.is_supervisor {
          <NavLink href="/settings" section="settings" icon={icons.gauge} label="Limits"/>
          <NavLink href="/days" section="days" icon={icons.calendar_off} label="Days"/>
        }
      </nav>
      <div class="row"><AccountMenu me={@me}/></div>
    </header>
    <main class="flow">children()</main>
  </div>
}

view MarkingLink() {
  live waiting = Server.marks.waiting_count()

  <NavLink
    href="/marking"
    section="marking"
    icon={icons.list_checks}
    label="To mark"
    count={@waiting else 0}
  />
}

view NavLink(section: Str, icon: icons.Drawing, label: Str, count: Int = 0, ...a) {
  <a aria-current={if (router.segments().first() else "") == section { "page" }} ...>
    <Icon name={icon}/>
    {label}
    if count > 0 { <span class="badge warning nav-count">"{count}"</span> }
  </a>
}

view AccountMenu(me: account.Me) {
  <menus.Menu class="ghost" aria-label="Account menu">
    view label() {
      <Avatar name={me.name}/><span class="wide-only">{me.name}</span>
    }
    if me.is_supervisor {
      <menus.MenuLink href="/people">"People"</menus.MenuLink>
      <menus.MenuLink href="/me">"My turns"</menus.MenuLink>
    }
    <menus.MenuLink href="/account">"Your account"</menus.MenuLink>
    <menus.MenuItem on.click={Server.sign_out("/")}>"Sign out"</menus.MenuItem>
  </menus.Menu>
}

// Goes around what a visitor sees.
pub view Entrance(children: view()) {
  <main class="entrance">
    <hgroup>
      <Icon name={icons.refresh_cw}/>
      <p class="name">"Station Rotation"</p>
      <p class="muted">"Spread the strain, and keep every qualification current."</p>
    </hgroup>
    children()
  </main>
}

// An input and its label. If what's typed is refused, Stet puts the reason after the label, inside
// the div.
pub view Field(label: Str, hint: Str = "", ...input) {
  <div>
    <label>
      {label}
      <input aria-label={label} .../>
      if not hint.is_empty() { <small>{hint}</small> }
    </label>
  </div>
}
