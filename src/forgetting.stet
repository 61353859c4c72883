// A finished game is kept only while it's on the list of someone who played it. Once it's off a
// list it never comes back, since deleting what no list has changes none.
part of state

// A person's list has this many of their latest finished games.
const list_size = 50

// On a server that old games have filled, a change has less than a megabyte to work in.
const sweep_batch_size = 100

// Deletes the games that an earlier release kept, and then ends.
pub fn sweep() {
  var last: Text? = none
  loop {
    last = database.change(rules.no_caller(), (db, tx) => {
      tx.allow_when_full()
      db.sweep_after(last, sweep_batch_size)
    })

    if last is none { return }
  }
}

// Returns the last code that it looked at, or none if there were no more.
fn State.sweep_after(edit self, start: Text?, batch_size: Int) -> Text? {
  claim @has_only_forgotten(old self, old self)

  var codes = @booths.all().after(start).limit(batch_size).keys()
  for code in codes {
    invariant @has_only_forgotten(old self, old self)

    @forget_if_unlisted(code)
  }

  codes.pop()
}

// Each game that has ended since `before` pushes one off the end of each of its players' lists.
fn State.forget_pushed_off(edit self, before: State) {
  claim @has_only_forgotten(old self, before)

  var pushed_off = List<Text>()
  _ = @booths.all_changes(before.booths, (_, was, saved) => {
    if saved is some(booth) and booth.is_finished() and was?.is_finished() == false {
      for id in booth.people() {
        if @latest_codes(id, list_size + 1).get(list_size) is some(code) { pushed_off.push(code) }
      }
    }

    true
  })

  // If the clock has been set back, that can be the game itself. It's left for the next sweep, so
  // that its last move is saved.
  for code in pushed_off {
    invariant @has_only_forgotten(old self, before)

    if before.booths.get(code)?.is_finished() == true { @forget_if_unlisted(code) }
  }
}

fn State.forget_if_unlisted(edit self, code: Str) {
  booth = @booths.get(code) else return
  if booth.is_finished() and not booth.people().any(id => @latest_codes(id, list_size).has(code)) {
    @booths.remove(code)
  }
}

// Whether this is `was`, less some games that were already over in `before`.
spec fn State.has_only_forgotten(self, was: State, before: State) -> Bool {
  identical(@names, was.names) and every code: Text {
    identical(@saved_booth(code), was.saved_booth(code))
      or (@saved_booth(code) is none and before.saved_booth(code)?.is_finished() == true)
  }
}

fn State.latest_codes(self, user_id: Str, count: Int) -> List<Text> {
  @booths.all_by(it => it.finished).under(user_id).reversed().limit(count).keys()
}

// Whether each of its players has a full list of later games. Those that ended at the same moment
// go by code. This is for `State.rules`, so it counts them, and doesn't trust `latest_codes`.
fn State.is_past_every_list(self, code: Str, booth: Booth) -> Bool {
  booth.people().all(id => {
    later = @booths.all_by(it => it.finished).under(id).after((id, booth.since)).count()
    tied = @booths.all_with_key(it => it.finished, (id, booth.since)).after(code).count()
    later + tied >= list_size
  })
}
