// Stopping the server, and reading what it has kept.
import server/scenarios { TestClient, kill, start, stored_rows, wait }
import ../my_games

pub fn outage(length: Duration) {
  kill()
  wait(length)
  start([])
}

pub fn listed(person: TestClient) -> List<Text> {
  person.send(Server.my_games.past()).map(game => game.code)
}

pub fn saved_codes() -> List<Text> { stored_rows("booths").map(row => row.key).sorted() }
