// The page. Each screen is a view with an address, in one of the files that are imported here.
import calls { CallError }
import site
import ./account_screen
import ./animal_screen
import ./animals_screen
import ./answers_screen
import ./compare_screen
import ./home_screen
import ./layout { Layout }
import ./match_screen
import ./people_screen
import ./reset_screens
import ./sighting_form
import ./sighting_screen
import ./sightings_screen
import ./sign_in { Welcome }
import ./weak_links_screen

// A sighting's draft has field notes, which mustn't be left on a shared computer.
const config = site.Config { erase_unsent_at_sign_out: true }

// This takes a screen's place if there's no such address, or if a query that the screen awaits is
// refused.
view ErrorPage(error: CallError) at else in Layout {
  // If a session has just ended, the layout is already offering a sign-in.
  if error.kind is :signed_out and not Server.session_ended {
    <Welcome/>
  } else {
    <main class="flow narrow">
      <h1>{error.message}</h1>
      <a href="/">"Go to the home page"</a>
    </main>
  }
}
