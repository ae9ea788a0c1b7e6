// What the screens share.
import icons { Icon }
import router
import widgets/dialog
import widgets/toasts
import ../../src/account
import ./sign_in { SignInAgain }

// Goes around every screen. No title has a name in it, since titles stay in a browser's history.
pub view Layout(children: view()) {
  <title>"At the Pace We Choose"</title>
  if Server.session_ended { <SignInAgain/> }

  // An invisible screen keeps its typing and its scroll position. Nothing that's typed is stored,
  // since someone may share their device with family who don't know.
  <div class.signed-out={Server.session_ended} data-never-store="">children()</div>

  if Server.session_ended { <title>"Sign in again"</title> }
}

// Goes around the screens that a visitor can open.
pub view Doorway(children: view()) in Layout {
  <main class="flow narrow doorway"><Brand/>children()</main>
}

// Goes around the screens that need an account.
pub view Shell(children: view()) in Layout {
  live is_staff = await Server.account.is_staff()
  live is_admin = await Server.account.is_admin()

  task live { await Server.follow_changes() }

  <div class="shell">
    <header>
      <Brand/>
      <nav>
        <NavLink
          to={if @is_staff { "/caseload" } else { "/" }}
          is_current={not is_in("people") and not is_in("account")}
        >
          <Icon name={icons.footprints}/>
          "Connections"
        </NavLink>
        if @is_admin {
          <NavLink to="/people" is_current={is_in("people")}>
            <Icon name={icons.users}/>"People"
          </NavLink>
        }
        <NavLink to="/account" is_current={is_in("account")}>
          <Icon name={icons.user_round}/>
          "Account"
        </NavLink>
      </nav>
      <div class="row">
        <button class="ghost" on.click={Server.sign_out("/")}>"Sign out"</button>
      </div>
    </header>
    <main class="flow">children()</main>
  </div>
  <dialog.ConfirmDialog/>
  <toasts.ToastList/>
}

fn is_in(section: Str) -> Bool { router.segments().first() == section }

view NavLink(to: Href, is_current: Bool, children: view()) {
  <a href={to} aria-current={if is_current { "page" }}>
    children()
  </a>
}

pub view Brand() {
  <a class="brand" href="/"><Icon name={icons.sprout}/>"At the Pace We Choose"</a>
}

// An input and its label. If what's typed is refused, Stet puts the reason after the label, inside
// the div.
pub view Field(label: Str, ...input) {<div><label>{label} <input .../></label></div>}

// A box for someone's own words. Without `autocomplete="off"`, a browser saves them in its files.
pub view WordsBox(...textarea) {<textarea autocomplete="off" ...></textarea>}
