// A player's tab at a booth.
import test_tabs { BrowserTab }
import server/scenarios { wait }
import ../../site/src/steady_timer { Ticker }
import ./parties { Party }

// The tab is muted, since sound needs Chromium, which is slow.
pub fn tab_at(party: Party, seat: Int) -> BrowserTab {
  tab = party.players[seat].open_tab("/")
  tab.click("Mute")
  tab.visit("/booth/{party.code}")
  tab
}

pub fn take_turn(tab: BrowserTab, window: Int, button: Str) {
  tab.click("Window {window}")
  tab.click(button)
  wait(2s)
}

// A scene's hidden tab keeps its own timers. test/hidden_tab.py has one that doesn't.
pub data IdleTicker {}

pub IdleTicker is Ticker {
  fn run(self) -> Ticker.run { :ok }
}
