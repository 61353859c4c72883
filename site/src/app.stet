// The page. Each screen is a view with an address, in one of the files that's imported here.
import calls { CallError }
import site
import ./layout { Layout }
import ./account_screen
import ./booth_screen
import ./home_screen
import ./people_screen
import ./reset_screens
import ./sounds { BrowserSpeaker, Speaker }
import ./steady_timer { Ticker, WorkerTicker }
import ./welcome { Welcome }

with Speaker = BrowserSpeaker {}, Ticker = WorkerTicker {}

// The page's settings, which an ordinary app leaves as they are.
const config = site.Config {}

// This takes a screen's place if there's no such address, or if a query that the screen awaits is
// refused.
view ErrorPage(error: CallError) at else in Layout {
  // If a session has just ended, the layout is already offering a sign-in.
  if error.kind is :signed_out and not Server.session_ended {
    <main class="floor"><Welcome/></main>
  } else {
    <main class="flow narrow">
      <h1>{error.message}</h1>
      <a href="/">"Back to your games"</a>
    </main>
  }
}
