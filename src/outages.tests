// What becomes of a turn while the server is down.
import tasks
import test_tabs { css }
import server/scenarios { checkpoint, kill, power_loss, send_sigterm, start, wait }
import ../share/house_rules { Pace }
import ./booths
import ./main { play }
import ./helpers/parties { party_of, time_left }
import ./helpers/server { outage }
import ./helpers/tabs { tab_at }

with scenarios

test "an overdue turn begins again after an outage, and earlier misses still count" with test_tabs {
  play(() => {
    party = party_of(["ann", "bo"], coins: 9, pace: :brisk)
    for _ in 0..2 {
      wait(31s)
      party.take_turns([:peek(0)])
    }

    before = party.sight(1)
    expect before.purses == [7, 7] and before.turn == 1
    outage(40s)
    bo = tab_at(party, 1)
    expect bo.texts(css("h1")) == ["Your turn"] and bo.texts(css(".countdown")) == ["0:30"]
    wait(28s)
    expect party.sight(1) == before
    wait(3s)
    expect party.sight(1).purses == [7, 0]
  })
}

test "a turn that still has time after an outage keeps its deadline" {
  play(() => {
    party = party_of(["ann", "bo"], coins: 9, pace: :relaxed)
    wait(10s)
    outage(20s)
    expect 89s < time_left(party) <= 90s
  })
}

test "an outage of an hour costs nothing" {
  play(() => {
    party = party_of(["ann", "bo"], coins: 9, pace: :relaxed)
    outage(1h)
    wait(5s)
    expect party.sight(0).purses == [9, 9]
  })
}

type Stop = killed | power_cut | shut_down

// Bo lets `used` pass, and the server is then down for `down`. Both are in percents of the limit.
data Outage { stop: Stop, used: Int where 0 <= it <= 90, down: Int where 0 <= it <= 300 }

test "no run of outages takes a turn, or adds time to one that has some" (
  pace: Pace,
  outages: [Outage; 3],
) {
  set_time_limit(2m)
  play(() => {
    party = party_of(["ann", "bo"], coins: 9, pace: pace)
    before = party.sight(1)
    for Outage { stop, used, down } in outages {
      wait(time_left(party) * used / 100, jumps: 2)
      deadline = party.contest(0).deadline else never
      match stop {
        :killed => kill()
        :power_cut => power_loss()
        :shut_down => send_sigterm()
      }

      wait(pace.limit * down / 100, jumps: 2)
      left = deadline - server_time()
      start([])
      if left <= 0s {
        expect pace.limit - 1s < time_left(party) <= pace.limit
      } else if left > 2s {
        expect party.contest(0).deadline == deadline
      } else {
        return  // It's about to run out fairly.
      }

      expect party.sight(1) == before
    }

    // Only the outage was forgiven.
    wait(time_left(party) + 2s, jumps: 2)
    expect party.sight(1).purses == [9, 8]
  })
}

fn server_time() -> Moment { Moment.from_ms(checkpoint().at) }

// A server that's shutting down takes no new request, but waits for those that have begun.
test "an outage begins as soon as the server stops taking requests" {
  play(() => {
    party = party_of(["ann", "bo"], coins: 9, pace: :brisk)
    wait(26s)
    slow = party.players[0].with_slow_body(7s)
    _ = tasks.all(
      () => slow.post_call(Server.booths.show(party.code)),
      () => {
        wait(1s)
        send_sigterm()
      },
    )

    start([])
    expect party.sight(1).purses == [9, 9] and time_left(party) > 29s
  })
}

test "after an outage, an overdue regular just moves" {
  play(() => {
    party = party_of(["ann"], regulars: 1)
    outage(1h)
    wait(500ms)
    sight = party.sight(0)
    expect sight.turn == 0 and sight.events.size == 1 and sight.events[0].action is not :missed
  })
}
