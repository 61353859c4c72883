// Who may see and do what. The booths are private to State, so queries and mutations get them from
// these functions, and don't test the caller themselves.
part of state

// This keeps one person from filling the server, and their first screen from growing without end.
const max_open_booths = 20

// ## Finding a booth

// The code is the invitation, so anyone who has it may look.
pub fn State.booth_to_see(self, _user: User, code: Str) -> Booth {
  @booths.get(code) else fail calls.not_found("There's no booth with that code.")
}

pub fn State.booth_to_host(self, user: User, code: Str) -> Booth {
  booth = @booth_to_see(user, code)
  if booth.host_id != user.id { fail calls.forbidden("Only the host can do that.") }
  booth
}

// Returns why `user` can't take a seat here, or none if they can. The page is sent this too, so it
// offers only what the server would allow.
pub fn seat_refusal(user: User, booth: Booth) -> Str? {
  if booth.seat_of(user.id) is not none { return "You already have a seat here." }
  if booth.barred.has(user.id) { return "The host has removed you from this booth." }
  if booth.is_full() { return "This booth is full." }
  none
}

pub fn State.check_room_for_booth(self, user: User) {
  if @booths.count_by(it => it.open, user.id) >= max_open_booths {
    fail calls.invalid("You're in {max_open_booths} booths already. Finish or leave one first.")
  }
}

// ## Saving a booth
// `State.rules` checks each of these changes.

// Saves a new booth, and returns its code.
pub fn State.add_booth(edit self, edit tx: Tx, take booth: Booth) -> Text {
  var code = chance.new_code(edit tx)
  while @booths.has(code) { code = chance.new_code(edit tx) }
  @booths.insert(code, booth)
  code
}

pub fn State.put_booth(edit self, code: Str, take booth: Booth) { @booths.put(code, booth) }
pub fn State.remove_booth(edit self, code: Str) { @booths.remove(code) }
