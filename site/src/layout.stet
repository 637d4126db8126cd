// The frames that go around the screens.
import avatar { Avatar }
import icons { Icon }
import router
import widgets/dialog
import widgets/menus
import widgets/toasts
import ../../src/account
import ../../src/requests
import ./declining { DeclineDialog }
import ./parts { Brand }
import ./sign_in { SignInAgain }

// Goes around every screen, including the sign-in form.
pub view Layout(children: view()) {
  <title>"Roommates Both Ways"</title>
  if Server.session_ended { <SignInAgain/> }

  // An invisible screen keeps its typing and its scroll position.
  <div class.signed-out={Server.session_ended}>children()</div>
  <dialog.ConfirmDialog/>
  <toasts.ToastList/>

  // The last title wins, and the screen's may be private.
  if Server.session_ended { <title>"Sign in again"</title> }
}

// Goes around the small screens that a visitor can open.
pub view VisitorShell(children: view()) in Layout {
  <main class="flow narrow"><Brand/> children()</main>
}

// Goes around the screens that need an account.
pub view Shell(children: view()) in Layout {
  live name = await Server.account.my_name()
  live is_officer = await Server.account.is_officer()

  task live { await Server.follow_changes() }

  <div class="shell">
    <header>
      <Brand/>
      <nav>
        if @is_officer { <OfficerLinks/> } else { <StudentLinks/> }
      </nav>
      <AccountMenu name={@name}/>
    </header>
    children()
  </div>
  <DeclineDialog/>
}

view StudentLinks() {
  live loaded = Server.requests.mine()
  live all_requests = @loaded else []
  live waiting = @all_requests.count(it => it.is_incoming and it.score is not none)

  <NavLink section="matches"><Icon name={icons.users}/>"Matches"</NavLink>
  <NavLink section="requests">
    <Icon name={icons.inbox}/>
    <span>
      "Requests" if @waiting > 0 { " " <span class="count">"{@waiting}"</span> }
    </span>
  </NavLink>
  <NavLink section="answers"><Icon name={icons.list_checks}/>"Answers"</NavLink>
}

view OfficerLinks() {
  <NavLink section="students"><Icon name={icons.users}/>"Students"</NavLink>
  <NavLink section="placement"><Icon name={icons.shuffle}/>"Placement"</NavLink>
  <NavLink section="pairs"><Icon name={icons.handshake}/>"Pairs"</NavLink>
  <NavLink section="questions"><Icon name={icons.list_checks}/>"Questions"</NavLink>
  <NavLink section="people"><Icon name={icons.key_round}/>"Accounts"</NavLink>
}

view NavLink(section: Str, children: view()) {
  <a href="/{section}" aria-current={if router.segments().first() == section { "page" }}>
    children()
  </a>
}

view AccountMenu(name: Str) {
  <div class="row">
    <menus.Menu class="ghost" aria-label="Account menu">
      view label() {
        <Avatar name={name}/> <span class="wide-only own-name">{name}</span>
      }
      <menus.MenuLink href="/account">"Your password"</menus.MenuLink>
      <menus.MenuItem on.click={Server.sign_out("/")}>"Sign out"</menus.MenuItem>
    </menus.Menu>
  </div>
}
