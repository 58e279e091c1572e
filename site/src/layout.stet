// What the screens share.
import avatar { Avatar }
import icons { Icon }
import router
import widgets/dialog
import widgets/toasts
import ../../src/account
import ../../src/board
import ./sending
import ./server_clock
import ./sign_in { SignInAgain }
import ./telling

// Goes around every screen, including the sign-in form.
pub view Layout(children: view()) {
  <title>"Frames Before Dusk"</title>

  // Dark type on a pale page is what can be read in sunlight, so there's no dark mode.
  <div class="light">
    if Server.session_ended { <SignInAgain/> }

    // An invisible screen keeps its typing and its scroll position.
    <div class.signed-out={Server.session_ended}>children()</div>
  </div>

  // The last title wins, and the screen's may be private.
  if Server.session_ended { <title>"Sign in again"</title> }
}

// Goes around the screens that need an account.
pub view Shell(children: view()) in Layout {
  live name = await Server.account.my_name()
  live is_director = await Server.account.is_director()

  // A screen opens without a signal if its queries are already showing. Holding on to this one
  // means that a stray tap on a link can't take the button away until the signal is back.
  live on_set = Server.board.show(none)

  task live { await Server.follow_changes() }

  task set_clock {
    restart on @on_set

    if @on_set is some(some(shot)) { await server_clock.hear_board(shot) }
  }

  <div class="shell">
    <header>
      <a class="brand" href="/"><Icon name={icons.sunset}/>"Frames Before Dusk"</a>
      <nav>
        <a href="/" aria-current={if is_in("") { "page" }}>
          <Icon name={icons.clapperboard}/>"On set"
        </a>
        <a href="/shots" aria-current={if is_in("shots") { "page" }}>
          <Icon name={icons.film}/>"Shots"
        </a>
        if @is_director {
          <a href="/people" aria-current={if is_in("people") { "page" }}>
            <Icon name={icons.users}/>"People"
          </a>
        }
      </nav>
      <a class="row account-link" href="/account" aria-label="Your account">
        <span class="wide-only">{@name}</span>
        <Avatar name={@name}/>
      </a>
    </header>
    children()
    <dialog.ConfirmDialog/>
    <toasts.ToastList/>
    <sending.Sender/>
    <telling.Reports/>
  </div>
}

fn is_in(section: Str) -> Bool { (router.segments().first() else "") == section }

// The shot on set is shown at the top address, where a phone will follow on to the next one.
pub fn shot_address(id: Str, is_on_set: Bool) -> Href {
  if is_on_set { "/" } else { "/shots/{id}" }
}

// Goes around the forms that a visitor may use.
pub view VisitorLayout(children: view()) in Layout { <main class="flow narrow">children()</main> }

// An input and its label. If what's typed is refused, Stet puts the reason after the label, inside
// the div.
pub view Field(label: Str, ...input) {<div><label>{label} <input .../></label></div>}
