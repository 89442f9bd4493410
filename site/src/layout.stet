// What the screens share.
import avatar { Avatar }
import icons { Icon }
import router
import widgets/dialog
import widgets/toasts
import ../../src/account
import ./sign_in { SignInAgain }

// Goes around every screen.
pub view Layout(children: view()) {
  <title>"A Better Spot on the Boards"</title>
  if Server.session_ended { <SignInAgain/> }

  // An invisible screen keeps its typing and its scroll position.
  <div class.signed-out={Server.session_ended}>children()</div>
  <dialog.ConfirmDialog/>
  <toasts.ToastList/>

  // The last title wins, and the screen's may be private.
  if Server.session_ended { <title>"Sign in again"</title> }
}

// Goes around the screens for choosing a password, which a visitor can see.
pub view Lobby(children: view()) in Layout {
  <main class="flow lobby">children()</main>
}

// Goes around the book's own screens.
pub view Shell(children: view()) in Layout {
  live me = await Server.account.me()

  // Shows what the others have recorded meanwhile.
  task live { await Server.follow_changes() }

  <div class="shell">
    <header>
      <a class="brand" href="/" aria-label="A Better Spot">
        <Icon name={icons.arrow_big_up_dash}/><span class="brand-name">"A Better Spot"</span>
      </a>
      <nav>
        <a href="/" aria-current={current("")}><Icon name={icons.layout_panel_top}/>"Boards"</a>
        <a href="/plan" aria-current={current("plan")}><Icon name={icons.route}/>"Plan"</a>
        <a href="/sponsors" aria-current={current("sponsors")}>
          <Icon name={icons.store}/>"Sponsors"
        </a>
        <a href="/waiting" aria-current={current("waiting")}>
          <Icon name={icons.list_ordered}/>"Waiting"
        </a>
        <a href="/history" aria-current={current("history")}>
          <Icon name={icons.history}/>"History"
        </a>
        if @me.is_manager {
          <a href="/setup" aria-current={current("setup")}><Icon name={icons.settings}/>"Setup"</a>
          <a href="/people" aria-current={current("people")}><Icon name={icons.users}/>"People"</a>
        }
      </nav>
      <div class="row">
        <a class="me" href="/account" aria-label="Your account">
          <Avatar name={@me.name}/>
          <span class="my-name">{@me.name}</span>
        </a>
        <button class="ghost small" on.click={Server.sign_out("/")}>"Sign out"</button>
      </div>
    </header>
    children()
  </div>
}

fn current(section: Str) -> Str? {
  if (router.segments().first() else "") == section { "page" } else { none }
}

// An input and its label. If what's typed is refused, Stet puts the reason after the label, inside
// the div.
pub view Field(label: Str, ...input) {<div><label>{label} <input .../></label></div>}
