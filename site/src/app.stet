// The page. Each screen is a view with an address. To add one, write it in a file of its own and
// import that file here.
import calls { CallError }
import site
import ./layout { Layout }
import ./account_screen
import ./catalog_screen
import ./course_screens
import ./discard_screen
import ./docket_screen
import ./home_screen
import ./import_screen
import ./people_screen
import ./release_screen
import ./report_screen
import ./reset_screens
import ./terms_screen
import ./welcome { Welcome }

// Confirmations go through confirming.stet, since `calls.deciding_on` can miss a change.
claim never uses calls.deciding_on

// The page's settings, which an ordinary app leaves as they are.
const config = site.Config {}

// This takes a screen's place if there's no such address, or if a query that the screen awaits is
// refused.
view ErrorPage(error: CallError) at else in Layout {
  // If a session has just ended, the layout is already offering a sign-in.
  if error.kind is :signed_out and not Server.session_ended {
    <Welcome/>
  } else {
    <main class="flow narrow">
      <h1>{error.message}</h1>
      <a href="/">"Go to my courses"</a>
    </main>
  }
}
