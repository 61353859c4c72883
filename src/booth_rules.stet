// How a saved booth may change. `State.rules` asks each of these about every change, with the booth
// as it was and as it is. Either is none if the booth doesn't exist then.
import ./booth { Booth, Player }

pub fn keeps_its_host(before: Booth?, after: Booth?, user_id: Str) -> Bool {
  booth = after else return true
  booth.host_id == (before?.host_id else user_id)
}

pub fn only_host_sets_up(before: Booth?, after: Booth?, user_id: Str) -> Bool {
  was = before else return true
  if was.host_id == user_id { return true }
  booth = after else return false
  booth.wall == was.wall
    and booth.barred == was.barred
    and has_all_others(booth.players, was.players, user_id)
}

pub fn people_seat_themselves(before: Booth?, after: Booth?, user_id: Str) -> Bool {
  booth = after else return true
  was = before else return has_all_others([], booth.players, user_id)
  has_all_others(was.players, booth.players, user_id)
}

// Whether `seated` has everyone in `wanted`, apart from the user.
fn has_all_others(seated: [Player], wanted: [Player], user_id: Str) -> Bool {
  wanted.all(player => player.id() == user_id or seated.has(player))
}
