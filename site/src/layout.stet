// The frames that go around the screens.
import avatar { Avatar }
import icons { Icon }
import router
import widgets/dialog
import widgets/toasts
import widgets/tooltips
import ../../src/account
import ./sign_in { SignInAgain }

// Goes around every screen.
pub view Layout(children: view()) {
  <title>"Editorial Hours"</title>
  if Server.session_ended { <SignInAgain/> }

  // An invisible screen keeps its typing and its scroll position.
  <div class.signed-out={Server.session_ended}>children()</div>
  <dialog.ConfirmDialog/>
  <toasts.ToastList/>
  <tooltips.Tooltips/>

  // The last title wins, and the screen's may be private.
  if Server.session_ended { <title>"Sign in again"</title> }
}

// Goes around the screens that need no account.
pub view Lobby(children: view()) in Layout { <Cover>children()</Cover> }

pub view Cover(children: view()) {
  <main class="lobby">
    <div class="stack">
      <Icon name={icons.book_open_check} class="emblem"/>
      <p class="wordmark">"Editorial Hours"</p>
      <p class="muted">
        "Every book gets its checking hours before its deadline, and every editor gets a plan for the day."
      </p>
    </div>
    <div class="stack">children()</div>
  </main>
}

// Goes around the screens that need an account.
pub view Shell(children: view()) in Layout {
  live me = await Server.account.me()

  task live { await Server.follow_changes() }

  <div class="shell">
    <header>
      <a class="brand" href="/"><Icon name={icons.book_open_check}/>"Editorial Hours"</a>
      <nav>
        if @me.allowed.has(:keep_hours) {
          <NavLink section="plan"><Icon name={icons.calendar_check}/>"My plan"</NavLink>
          <NavLink section="hours"><Icon name={icons.clock}/>"My hours"</NavLink>
        }
        if @me.allowed.has(:see_plans) {
          <NavLink section="books"><Icon name={icons.library}/>"Books"</NavLink>
          <NavLink section="team"><Icon name={icons.users}/>"Team"</NavLink>
        }
        if @me.allowed.has(:run_office) {
          <NavLink section="people"><Icon name={icons.user_cog}/>"People"</NavLink>
        }
      </nav>
      <div class="row">
        <a class="button ghost" href="/account" aria-label="Your account">
          <Avatar name={@me.name}/><span class="wide-only">{@me.name}</span>
        </a>
        <button class="ghost" on.click={Server.sign_out("/")}>"Sign out"</button>
      </div>
    </header>
    <main class="flow">children()</main>
  </div>
}

view NavLink(section: Str, children: view()) {
  <a href="/{section}" aria-current={if router.segments().first() == section { "page" }}>
    children()
  </a>
}

// An input and its label. If what's typed is refused, Stet puts the reason after the label, inside
// the div.
pub view Field(label: Str, ...input) {<div><label>{label} <input .../></label></div>}
