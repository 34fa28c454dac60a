// The page. Each screen is a view with an address. To add one, write it in a file of its own and
// import that file here.
import calls { CallError }
import site
import widgets/dialog
import ./layout { Layout }
import ./account_screen
import ./board_screen
import ./own_reports_screen
import ./people_screen
import ./places_screen
import ./reset_screens
import ./rumors_screen
import ./server_clock
import ./trail_screen
import ./welcome { Welcome }

// A tap beside a plain Dialog closes it, and loses what was typed there.
claim never uses dialog.Dialog

// A device's clock can be hours wrong, so every time and age comes from server_clock.
claim never uses Clock.now except [
  server_clock.first_reading,
  server_clock.take_reading,
  server_clock.page_age,
]

const config = site.Config {}

// This takes a screen's place if there's no such address, or if a query that the screen awaits is
// refused.
view ErrorPage(error: CallError) at else in Layout {
  // If a session has just ended, the layout is already offering a sign-in.
  if error.kind is :signed_out and not Server.session_ended {
    <Welcome/>
  } else {
    <main class="flow narrow">
      <h1>{error.message}</h1>
      <a href="/">"Go to the board"</a>
    </main>
  }
}
