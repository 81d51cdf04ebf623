// The frames around the screens.
import avatar { Avatar }
import icons { Icon }
import router
import widgets/dialog
import widgets/toasts
import widgets/tooltips
import ../../src/account
import ./sign_in { SignInAgain }
import ./wording

// Goes around every screen.
pub view Layout(children: view()) {
  <title>"Freezing Old Graphics"</title>
  if Server.session_ended { <SignInAgain/> }

  // An invisible screen keeps its typing and its scroll position.
  <div class.signed-out={Server.session_ended}>children()</div>

  // The last title wins, and the screen's may be private.
  if Server.session_ended { <title>"Sign in again"</title> }
}

pub view VisitorLayout(children: view()) in Layout {
  <main class="flow narrow">children()</main>
}

// Goes around the screens that need an account, and keeps them up with what others do.
pub view DeskLayout(children: view()) in Layout {
  live me = await Server.account.me()

  task live { await Server.follow_changes() }

  <div class="shell">
    <header>
      <a class="brand" href="/" aria-label="Freezing Old Graphics">
        <Icon name={icons.snowflake}/><span>"Freezing Old Graphics"</span>
      </a>
      <nav>
        <NavLink section="" href="/"><Icon name={icons.list_checks}/>"Planner"</NavLink>
        <NavLink section="services" href="/services"><Icon name={icons.server}/>"Services"</NavLink>
        <NavLink section="pieces" href="/pieces"><Icon name={icons.newspaper}/>"Pieces"</NavLink>
        <NavLink section="plans" href="/plans"><Icon name={icons.bookmark}/>"Plans"</NavLink>
        <NavLink section="history" href="/history"><Icon name={icons.history}/>"History"</NavLink>
        if @me.role is :admin {
          <NavLink section="people" href="/people"><Icon name={icons.users}/>"People"</NavLink>
        }
      </nav>
      <div class="row">
        <a class="me" href="/account" aria-label="Your account">
          <Avatar name={@me.name}/>
          <span class="who">{@me.name}<small>{wording.role_name(@me.role)}</small></span>
        </a>
        <button
          class="ghost icon"
          aria-label="Sign out"
          data-tip="Sign out"
          on.click={Server.sign_out("/")}
        >
          <Icon name={icons.log_out}/>
        </button>
      </div>
    </header>
    <main class="flow">children()</main>
  </div>
  <dialog.ConfirmDialog/>
  <toasts.ToastList/>
  <tooltips.Tooltips/>
}

view NavLink(section: Str, children: view(), ...a) {
  <a aria-current={if (router.segments().first() else "") == section { "page" }} ...>
    children()
  </a>
}
