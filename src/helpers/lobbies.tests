// A booth before its game starts, by the server's calls.
import calls { Edit, ExportCall }
import server/scenarios { TestClient }
import ../../share/house_rules { HouseRules }
import ../../share/pie { Wall, WallCount }
import ../booths { Lobby }
import ../hosting
import ../seating

// Returns the code of a new booth, with everyone seated in this order.
pub fn booth_with(host: TestClient, friends: [TestClient]) -> Text {
  code = host.send(Server.hosting.open())
  for friend in friends { friend.send(Server.seating.sit(code)) }
  code
}

pub fn lobby(person: TestClient, code: Str) -> Lobby {
  :waiting(shown) = person.send(Server.booths.show(code)) else panic("its game has started")
  shown
}

// The call that starts a game with the lobby as it is now.
pub fn starting(person: TestClient, code: Str) -> ExportCall<()> {
  Lobby { diners, set_up_stamp, .. } = lobby(person, code)
  Server.hosting.start_game(code, diners.map(diner => diner.id), set_up_stamp)
}

pub fn set_wall_count(host: TestClient, code: Str, wall_count: WallCount) {
  rules = lobby(host, code).rules
  _ = host.send(Server.hosting.set_rules(code, Edit.of(rules, HouseRules { ..rules, wall_count })))
}

pub fn stock(host: TestClient, code: Str, walls: [Wall]) {
  for index, wall in lobby(host, code).walls {
    for slot, slice in wall {
      _ = host.send(
        Server.hosting.fill_window(code, index, slot, Edit.of(slice, walls[index][slot]))
      )
    }
  }
}

pub fn names_at(person: TestClient, code: Str) -> List<Text> {
  lobby(person, code).diners.map(diner => diner.name)
}
