// What the screens share.
import drafts
import icons { Icon }
import router
import widgets/dialog
import widgets/toasts
import ../../src/account
import ./sign_in { SignInAgain }

// Goes around every screen.
pub view Layout(children: view()) {
  <title>"Fewest Jumps"</title>
  if Server.session_ended { <SignInAgain/> }

  // An invisible screen keeps its typing and its scroll position.
  <div class.signed-out={Server.session_ended}>children()</div>

  // The last title wins, and the screen's may be private.
  if Server.session_ended { <title>"Sign in again"</title> }
}

// Goes around the screens that need no account.
pub view Lobby(children: view()) in Layout { <main class="flow narrow">children()</main> }

// Goes around the screens that need an account.
pub view Shell(children: view()) in Layout {
  live name = await Server.account.my_name()
  live is_tutor = await Server.account.is_tutor()

  <div class="shell">
    <header>
      <a class="brand" href="/"><Icon name={icons.redo_dot}/>"Fewest Jumps"</a>
      <nav aria-label="Main">
        <NavLink to="/"><Icon name={icons.target}/>"Practice"</NavLink>
        if @is_tutor {
          <NavLink to="/exercises"><Icon name={icons.notebook_pen}/>"Exercises"</NavLink>
          <NavLink to="/learners"><Icon name={icons.footprints}/>"Learners"</NavLink>
          <NavLink to="/people"><Icon name={icons.users}/>"People"</NavLink>
        } else {
          <NavLink to="/progress"><Icon name={icons.footprints}/>"Your progress"</NavLink>
        }
      </nav>
      <div class="row">
        <a href="/account" aria-label="{@name}, your account">{@name}</a>
        <button class="ghost" on.click={Server.sign_out("/")}>"Sign out"</button>
      </div>
    </header>
    <main class="flow">children()<drafts.UnsavedDrafts/></main>
  </div>
  <dialog.ConfirmDialog/>
  <toasts.ToastList/>
}

view NavLink(to: Href, children: view()) {
  live is_current = "/{router.segments().first() else ""}" == "{to}"

  <a href={to} aria-current={if @is_current { "page" }}>
    children()
  </a>
}

// A screen's title and main heading. It takes the focus, since a screen reader wouldn't otherwise
// say that the screen has changed.
pub view Heading(text: Str) {
  <title>"{text} - Fewest Jumps"</title>
  <h1 id="heading" tabindex="-1" autofocus>{text}</h1>
}

// An input and its label. If what's typed is refused, Stet puts the reason after the label, inside
// the div.
pub view Field(label: Str, ...input) {<div><label>{label} <input .../></label></div>}
