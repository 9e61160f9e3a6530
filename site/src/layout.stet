// What the screens share.
import avatar { Avatar }
import icons { Icon }
import router
import widgets/dialog
import widgets/toasts
import ../../share/bidi { isolated }
import ../../src/account
import ../../src/town
import ./sign_in { SignInAgain }

// Goes around every screen.
pub view Layout(children: view()) {
  <title>"Since Your Last Packet"</title>
  if Server.session_ended { <SignInAgain/> }

  // An invisible screen keeps its typing and its scroll position.
  <div class.signed-out={Server.session_ended}>children()</div>
  <dialog.ConfirmDialog/>
  <toasts.ToastList/>

  // The last title wins, and the screen's may be private.
  if Server.session_ended { <title>"Sign in again"</title> }
}

// Goes around the screens that a visitor can see.
pub view Lobby(children: view()) in Layout { <main class="flow narrow">children()</main> }

// Goes around the screens that need an account.
pub view Shell(children: view()) in Layout {
  live me = await Server.account.me()
  live about = await Server.town.about()

  // Shows other people's changes as they're made.
  task live { await Server.follow_changes() }

  <div class="shell">
    <header>
      <a class="brand" href="/">
        <Logo/>
        if @about is some(town) {
          <span>
            {isolated(town.details.name)}
            <small>
              "{town.details.budget_year} draft budget" if town.is_sample { " (sample)" }
            </small>
          </span>
        } else {
          "Since Your Last Packet"
        }
      </a>
      if @about is not none {
        <nav>
          <a href="/" aria-current={current(["", "since"])}>
            <Icon name={icons.footprints}/>"What changed"
          </a>
          <a href="/budget" aria-current={current(["budget", "lines"])}>
            <Icon name={icons.piggy_bank}/>"Budget"
          </a>
          <a href="/packets" aria-current={current(["packets"])}>
            <Icon name={icons.files}/>"Packets"
          </a>
          <a href="/register" aria-current={current(["register"])}>
            <Icon name={icons.book_open}/>"Register"
          </a>
          if @me.role is :clerk {
            <a href="/town" aria-current={current(["town"])}><Icon name={icons.landmark}/>"Town"</a>
          }
        </nav>
      }
      <a class="me" href="/account" aria-label="Your account">
        <Avatar name={bidi.without_controls(@me.name)}/>
        <span class="name">{isolated(@me.name)}</span>
      </a>
    </header>
    <main class="flow">children()</main>
  </div>
}

// A link in the nav is current if the address begins with one of its sections.
fn current(sections: [Str]) -> Literal? {
  if sections.has(router.segments().first() else "") { "page" } else { none }
}

// Three packets, stood side by side like stairs.
pub view Logo() {
  <svg class="logo" viewBox="0 0 32 32" aria-hidden="true">
    <rect x="1" y="19" width="9" height="11" rx="3" fill="#ffab5c"/>
    <rect x="11.5" y="11" width="9" height="19" rx="3" fill="#86c5ff"/>
    <rect x="22" y="3" width="9" height="27" rx="3" fill="#ffa8d2"/>
  </svg>
}

// An input and its label. If what's typed is refused, Stet puts the reason after the label, inside
// the div.
pub view Field(label: Str, ...input) {<div><label>{label} <input .../></label></div>}

// The end of a form in a dialog.
pub view FormButtons(save: Str, on.cancel) {
  <footer>
    <button type="button" on.click={on.cancel()}>"Cancel"</button>
    <button class="primary">{save}</button>
  </footer>
}
