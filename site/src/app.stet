// The page. Each screen is a view with an address. To add one, write it in a file of its own and
// import that file here.
import calls { CallError }
import site
import ./layout { Heading, Layout }
import ./account_screen
import ./attempt_screen
import ./editor_screens
import ./exercise_screen
import ./exercises_screen
import ./home_screen
import ./learner_screens
import ./people_screen
import ./progress_screen
import ./reset_screens
import ./sign_in { SignInForm }

// The page's settings, which are all Stet's defaults.
const config = site.Config {}

// This takes a screen's place if there's no such address, or if a query that the screen awaits is
// refused.
view ErrorPage(error: CallError) at else in Layout {
  // If a session has just ended, the layout is already offering a sign-in.
  if error.kind is :signed_out and not Server.session_ended {
    <main class="flow narrow"><SignInForm/></main>
  } else {
    <main class="flow narrow">
      <Heading text={error.message}/>
      <a href="/">"Go to the first page"</a>
    </main>
  }
}
