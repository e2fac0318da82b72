// The page. Each screen is a view with an address, in one of the files that are imported here.
import calls { CallError }
import site
import ./layout { Cover, Layout }
import ./account_screen
import ./book_screen
import ./booking_screens
import ./books_screen
import ./home_screen
import ./hours_screen
import ./people_screen
import ./plan_screen
import ./reset_screens
import ./sign_in { SignInForm }
import ./team_screen

const config = site.Config {}

// This takes a screen's place if there's no such address, or if a query that the screen awaits is
// refused.
view ErrorPage(error: CallError) at else in Layout {
  // If a session has just ended, the layout is already offering a sign-in.
  if error.kind is :signed_out and not Server.session_ended {
    <Cover><SignInForm/></Cover>
  } else {
    <div class="stack refusal">
      <h1>{error.message}</h1>
      <a href="/">"Back to the planner"</a>
    </div>
  }
}
