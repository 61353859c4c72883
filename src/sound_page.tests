// What each player's page plays.
import test_tabs
import server/scenarios { wait }
import ../share/turns { Choice, Handful }
import ../site/src/sounds { Speaker }
import ../site/src/steady_timer { Ticker }
import ../site/src/tunes { Beat, beat_length }
import ./main { play }
import ./helpers/parties { get_ready, party_of, plain_party, take_numbers }
import ./helpers/tabs { IdleTicker, tab_at }

data SilentSpeaker {}

SilentSpeaker is Speaker {
  fn wake(self) {}
  fn play(self, _tune: List<Beat>) {}
}

with scenarios, test_tabs, Speaker = SilentSpeaker {}, Ticker = IdleTicker {}

// All that has been played so far, with a dot for each rest.
fn heard() -> Text {
  beats = Speaker.play.calls.flat_map(call => call.args.tune)
  beats.map(beat => if beat is :rest { "." } else { beat.name }).join(" ")
}

test "there's a clink for each coin, whoever drops it and wherever" {
  (listener, slot, coins) = (each(0, 1), each(0, 4), each(1..=3))
  play(() => {
    party = party_of(["ann", "bo", "cy"])
    _ = party.players[listener].open_tab("/booth/{party.code}")
    party.take_turns([:drop(slot, coins)])
    wait(2s)
    greeting = if listener == 1 { "turn_chime " } else { "" }
    expect heard() == "{greeting}{"clink ".repeat(coins)}. ."
  })
}

test "a door rings, a peek is silent, a turn chimes, and a reload doesn't replay a move" {
  play(() => {
    party = party_of(["ann", "bo", "cy"])
    ann = party.players[0].open_tab("/booth/{party.code}")
    party.take_turns([:drop(5, 3)])
    wait(2s)
    ann.reload()
    party.take_turns([:peek(0)])
    wait(2s)
    expect heard() == "clink clink clink door_bell . . . . turn_chime"
  })
}

test "a muted page plays nothing, and saves nothing up" {
  play(() => {
    party = party_of(["ann", "bo"])
    bo = tab_at(party, 1)
    party.take_turns([:drop(0, 2)])
    wait(2s)
    expect heard() == "" and Speaker.wake.calls.is_empty()
    bo.click("Mute")
    party.take_turns([:drop(0, 1)])
    wait(2s)
    expect heard() == "clink . . turn_chime" and not Speaker.wake.calls.is_empty()
  })
}

test "every coin is heard when several moves reach a hidden tab together" {
  play(() => {
    party = party_of(["ann", "bo", "cy"])
    party.players[0].open_tab("/booth/{party.code}").hide()
    wait(1s)
    party.take_turns([:drop(0, 2), :drop(1, 1)])
    wait(5s)
    expect heard() == "clink clink . . clink . . turn_chime"
  })
}

test "a tab that has fallen far behind plays only the last six moves" {
  play(() => {
    party = party_of(["ann", "bo"])
    party.players[0].open_tab("/booth/{party.code}").hide()
    wait(1s)
    party.take_turns([:drop(0, 3)])
    party.take_turns(List.filled(7, Choice.drop(4, 1)))
    wait(5s)
    expect heard() == List.filled(6, "clink . .").join(" ")
  })
}

test "a wall's last move is heard though the next has begun, and its first turn chimes" {
  is_hidden = each(false, true)
  play(() => {
    party = plain_party(2, ["ann", "bo"], coins: 1)
    party.take_turns([:peek(0)])
    ann = party.players[0].open_tab("/booth/{party.code}")
    if is_hidden { ann.hide() }
    wait(1s)
    take_numbers(party, [1])
    wait(2s)
    get_ready(party, [0, 1])
    wait(5s)
    expect heard() == "turn_chime clink door_bell . . turn_chime"
  })
}

test "a quick drop waits for the coins before it to land" {
  play(() => {
    party = party_of(["ann", "bo", "cy", "di"])
    _ = party.players[0].open_tab("/booth/{party.code}")
    party.take_turns([:drop(3, 3)])
    wait(400ms)
    party.take_turns([:drop(4, 2)])
    wait(400ms)
    expect heard() == "clink clink clink . ."
    wait(2s)
    expect heard() == "clink clink clink . . clink clink . ."
  })
}

type Ticks = Int where 1 <= it <= 30

const tick = 50ms

test "however quickly moves come, each coin is heard, and one tune at a time" (
  moves: [(Handful, Ticks); 5],
) {
  play(() => {
    party = party_of(["ann", "bo", "cy"], coins: 30)
    _ = party.players[0].open_tab("/booth/{party.code}")
    var tunes_heard = 0, quiet_from = Clock.now()
    for slot, (coins, pause) in moves {
      party.take_turns([:drop(slot, coins)])
      for _ in 0..(if slot == 4 { 200 } else { Int(pause) }) {
        for call in Speaker.play.calls[tunes_heard..] {
          // A tune may have begun up to a tick before this notices it.
          expect Clock.now() + 2 * tick >= quiet_from
          quiet_from = Clock.now() + beat_length * call.args.tune.size
          tunes_heard += 1
        }

        wait(tick)
      }
    }

    drops = moves.map(((coins, _)) => "{"clink ".repeat(coins)}. .")
    expect heard().replace(" turn_chime", "") == drops.join(" ")
  })
}
