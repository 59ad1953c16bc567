// The page. Each screen is a view with an address. To add one, write it in a file of its own and
// import that file here.
import calls { CallError }
import site
import ./layout { Root }
import ./account_screen
import ./deck_screen
import ./decks_screen
import ./join_screen
import ./people_screen
import ./reset_screens
import ./sign_in { SignInForm }
import ./welcome { Welcome }

// The page uses Stet's usual settings.
const config = site.Config {}

// This takes a screen's place if there's no such address, or if a query that the screen awaits is
// refused.
view ErrorPage(error: CallError) at else in Root {
  <div class="stack lone-column">
    // If a session has just ended, the layout is already offering a sign-in.
    if error.kind is :signed_out and not Server.session_ended {
      <Welcome/>
      <SignInForm/>
    } else {
      <h1>{error.message}</h1>
      <a href="/">"Go to your decks"</a>
    }
  </div>
}
