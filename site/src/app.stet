// The page. Each screen is a view with an address, in one of the files that's imported here.
import calls { CallError }
import site
import ../../src/account
import ./layout { Layout }
import ./account_screen
import ./booth_screen
import ./home_screen
import ./people_screen
import ./reset_screens
import ./sessions
import ./sounds { BrowserSpeaker, Speaker }
import ./steady_timer { Ticker, WorkerTicker }
import ./welcome { Welcome }

with Speaker = BrowserSpeaker {}, Ticker = WorkerTicker {}

// These calls can cost a guest their games. src/main.stet lists the exports that begin a session.
claim never uses Server.sign_out except [sessions.sign_out]
claim never uses account.sign_in except [sessions.sign_in]
claim never uses account.join except [sessions.join]

const config = site.Config {}

// This takes a screen's place if there's no such address, or if a query that the screen awaits is
// refused.
view ErrorPage(error: CallError) at else in Layout {
  // If a session has just ended, the layout is already offering a sign-in.
  if error.kind is :signed_out and not Server.session_ended {
    <main class="floor"><Welcome/></main>
  } else {
    <main class="flow narrow">
      <h1>{error.message}</h1>
      <a href="/">"Back to your games"</a>
    </main>
  }
}
