// Who may see and do what. The booths are private to State, so queries and mutations get them from
// these functions, and don't test the caller themselves.
part of state

// This keeps one person from filling the server, and their first screen from growing without end.
const max_open_booths = 20

// A claim can read any booth by this, and code can't.
pub spec fn State.saved_booth(self, code: Str) -> Booth? { @booths.row(code) }

// ## Finding a booth

// The code is the invitation, so anyone who has it may look, until the game starts.
pub fn State.booth_to_see(self, user: User, code: Str) -> Booth {
  claim if succeeds {
    result.contest is none or result.players.has(:person(user.id))
  }

  if @booths.get(code) is some(booth)
      and (booth.contest is none or booth.seat_of(user.id) is not none) {
    return booth
  }

  fail calls.not_found("There's no booth with that code, or its game has started without you.")
}

pub fn State.waiting_booth(self, user: User, code: Str) -> Booth {
  claim if succeeds { result.contest is none }

  booth = @booth_to_see(user, code)
  if booth.contest is not none { fail calls.invalid("The game has already started.") }
  booth
}

pub fn State.booth_to_host(self, user: User, code: Str) -> Booth {
  booth = @waiting_booth(user, code)
  if booth.host_id != user.id { fail calls.forbidden("Only the host can do that.") }
  booth
}

// These two give each booth with its code.
pub fn State.open_booths(self, user: User) -> List<(Text, Booth)> {
  @booths.all_with_key(it => it.open, user.id).to_list()
}

pub fn State.finished_booths(self, user: User) -> List<(Text, Booth)> {
  @booths.all_by(it => it.finished).under(user.id).reversed().limit(list_size).to_list()
}

// ## Seats

pub fn own_seat(user: User, booth: Booth) -> Seat {
  booth.seat_of(user.id) else fail calls.forbidden("You don't have a seat at this booth.")
}

// The wall that the match is on. Returns none if it hasn't started.
pub fn own_sight(user: User, booth: Booth) -> Sight? {
  claim if result is some(sight) {
    booth.players.get(sight.seat) == :person(user.id)
      and booth.contest?.current.seen_by(sight.seat) == sight
  }

  (try booth.contest).current.seen_by(try booth.seat_of(user.id))
}

// The walls before that one.
pub fn earlier_sights(user: User, booth: Booth) -> List<Sight> {
  contest = booth.contest else return []
  seat = booth.seat_of(user.id) else return []
  contest.earlier_seen_by(seat)
}

// Returns why `user` can't take a seat here, or none if they can. The page is sent this too, so it
// offers only what the server would allow.
pub fn seat_refusal(user: User, booth: Booth) -> Str? {
  if booth.seat_of(user.id) is not none { return "You already have a seat here." }
  if booth.barred.has(user.id) { return "The host has removed you from this booth." }
  if booth.is_full() { return "This booth is full." }
  none
}

pub fn State.check_room_for_booth(self, user: User) {
  if @booths.count_by(it => it.open, user.id) >= max_open_booths {
    fail calls.invalid(
      "You're in {max_open_booths} booths already. Wait for a game to end, or leave one that hasn't started."
    )
  }
}

// ## For the house

pub fn State.deadlines(self) -> store.Times<Text> { @booths.times(it => it.deadline) }

pub fn State.overdue_booth(self, code: Str, now: Moment) -> Booth? {
  booth = try @booths.get(code)
  if booth.is_overdue(now) { booth } else { none }
}

// ## Saving a booth
// `State.rules` checks each of these changes.

// Saves a new booth, and returns its code.
pub fn State.add_booth(edit self, edit tx: Tx, take booth: Booth) -> Text {
  var code = chance.new_code(edit tx)
  while @booths.has(code) {
    invariant code.size == 10

    code = chance.new_code(edit tx)
  }

  @booths.insert(code, booth)
  code
}

pub fn State.put_booth(edit self, code: Str, take booth: Booth) { @booths.put(code, booth) }
pub fn State.remove_booth(edit self, code: Str) { @booths.remove(code) }
