#!/bin/sh
# Plays the longest game that there can be on the built server, started with no settings or data:
# six guests with 99 coins each, who only peek. The result has to outlast a restart.
set -eu

start_server() {
  "$PROGRAM" >>server.log 2>&1 &
  server=$!
  curl -fs --retry 30 --retry-connrefused --retry-delay 1 -o /dev/null "$URL/healthz"
}

# Takes a seat, an export and its arguments.
call() {
  curl -sS --fail-with-body --max-time 20 -b "cookies$1" -c "cookies$1" -H "Origin: $URL" \
    -H "Content-Type: application/json" -d "$3" "$URL/_calls/$2"
}

trap 'kill "$server"' EXIT
start_server

for seat in 0 1 2 3 4 5; do call $seat guests/enter '{"nickname":"Sam"}' >/dev/null; done
booth="\"code\":$(call 0 hosting/open '{}')"
for seat in 1 2 3 4 5; do call $seat seating/sit "{$booth}" >/dev/null; done

rules='{"was":{"coins_each":null,"pace":"relaxed"},"now":{"coins_each":99,"pace":"daily"}}'
call 0 hosting/set_rules "{$booth,\"change\":$rules}" >/dev/null
call 0 booths/show "{$booth}" >lobby
ids=$(grep -o '"id":"[^"]*"' lobby | cut -d: -f2 | paste -sd, -)
stamp=$(grep -o '"set_up_stamp":"[^"]*"' lobby | cut -d: -f2)
call 0 hosting/start_game "{$booth,\"players_seen\":[$ids],\"stamp_seen\":$stamp}" >/dev/null

for move in $(seq 0 593); do
  call $(((move + 1) % 6)) playing/take_turn \
    "{$booth,\"wall_seen\":0,\"moves_seen\":$move,\"choice\":{\"peek\":0}}" >/dev/null
done

kill "$server"
wait "$server" || true
start_server
call 0 booths/show "{$booth}" >result
grep -qF '"purses":[0,0,0,0,0,0]' result
test "$(grep -o '"peeked"' result | wc -l)" -eq 594
test "$(grep -o '"total"' result | wc -l)" -eq 99
