// What the server saves, and the rules that it follows. Rows are held in memory, and each change is
// synced to a log on disk before the reply is sent.
part access
part forgetting

import calls
import server/backend { Tx, User }
import server/members
import server/rules
import server/saved_state
import server/store
import ../share/sight { Sight }
import ../share/turns { Seat }
import ./booth { Booth }
import ./booth_rules {
  Caller, break_is_not_cut_short, finished_walls_stay, host_keeps_first_seat, house_only_calls_time,
  keeps_its_host, later_walls_begin_as_posted, match_only_goes_forward, match_starts_as_posted,
  nothing_is_given_back, only_host_sets_up, people_seat_themselves, players_make_own_moves,
  players_speak_for_themselves, removed_stay_out, turn_has_full_clock,
}
import ./chance
import ./roles { Role }

// A form shows the message that follows each `where`.
pub type UserName = Text
  where not it.is_blank() and it.char_count() <= 100, "Enter a name of up to 100 characters."

pub data BoothIndexes {
  open: store.Index<Text>,                // Unfinished booths, by each player's id.
  finished: store.Index<(Text, Moment)>,  // By each player's id, and when the game ended.
  deadline: store.Due,
}

pub BoothIndexes is store.Indexes<Text, Booth> {
  fn add_keys(edit self, _code: Text, booth: Booth) {
    for player in booth.players {
      :person(id) = player else continue
      if booth.is_finished() { @finished.add((id, booth.since)) } else { @open.add(id) }
    }

    @deadline.add(booth.deadline())
  }
}

pub type State {
  // By user id. Show these to others, and not email addresses.
  pub names: store.Table<Text, UserName> = store.Table(),

  // By code. This is private, so other modules reach a booth only through access.stet.
  booths: store.Table<Text, Booth, store.InMemory, BoothIndexes> = store.Table(),
}

pub State is store.Tables

pub const database = saved_state.Database<State>.new()

// Users sign in with an email address that they've shown is theirs, or play as guests. Their
// session is in a cookie.
pub const store_options: saved_state.Options = saved_state.Options {
  members: members.Options {
    token_transport: :cookie,
    names: :confirmed_emails,
    max_guests: 100_000,
    // So that an admin who leaves can be removed by another.
    top_role: Role.admin.rank(),
  },
}

pub State is saved_state.Stored {
  keeps_members = true
  keeps_jobs = true
  staff_role = Role.staff.rank()  // The lowest rank for an export that takes `Staff`.

  // However a game ends, the same change deletes any that it leaves on nobody's list.
  fn add_to_change(before: State, edit after: State, edit _tx: saved_state.Tx) {
    after.forget_pushed_off(before)
  }

  // This runs after every change, whichever mutation, job or sign-up made it. If a rule is broken,
  // nothing is saved. state.tests breaks each one on purpose. Those that use `guard_rule` are only
  // checked, and the rest are proved as well.
  fn rules(before: State, after: State, edit tx: saved_state.Tx) {
    State { names, booths } = after

    // Accounts
    only_own_name = names.all_changes(before.names, (member_id, _, _) => member_id == tx.user_id)
    tx.guard_rule(
      "only staff can set someone else's name",
      only_own_name or tx.role >= Role.staff.rank(),
    )

    // Hosting
    has_long_code =
      booths.all_changes(before.booths, (code, was, _) => { was is not none or code.size == 10 })

    // The prover needs a `proved require` here, in `rules` itself, to pass on those in `keeps`.
    is_kept = tx.keeps_rule("a new booth's code has ten characters", has_long_code)
    proved require is_kept

    change = Change { before, after, caller: Caller { id: tx.user_id, now: tx.now } }
    change.keeps(edit tx, "a booth's host is whoever opened it", keeps_its_host)
    change.keeps(edit tx, "only the host sets up, starts or closes a booth", only_host_sets_up)

    // A match's course
    change.keeps(edit tx, "a game starts as its lobby showed", match_starts_as_posted)
    change.keeps(
      edit tx,
      "a game only goes forward, with the same players",
      match_only_goes_forward,
    )
    change.keeps(edit tx, "a finished wall never changes", finished_walls_stay)
    change.keeps(edit tx, "every wall begins as the lobby showed", later_walls_begin_as_posted)
    change.keeps(edit tx, "no coin is refunded, and no slice changes hands", nothing_is_given_back)

    spares_listed = booths.all_changes(before.booths, (code, was, booth) => {
      deleted = was else return true
      booth is not none or deleted.contest is none or after.is_past_every_list(code, deleted)
    })

    tx.guard_rule("a game that's on someone's list isn't deleted", spares_listed)

    // Seats
    change.keeps(edit tx, "nobody is seated by someone else", people_seat_themselves)
    change.keeps(edit tx, "the host has the first seat", host_keeps_first_seat)
    change.keeps(edit tx, "a player who was removed doesn't come back", removed_stay_out)

    // Who may move
    change.keeps(edit tx, "nobody moves for a player who still has time", players_make_own_moves)
    change.keeps(edit tx, "the house never chooses a person's move", house_only_calls_time)
    change.keeps(
      edit tx,
      "nobody gives up or presses Ready for another",
      players_speak_for_themselves,
    )

    // The clock
    change.keeps(edit tx, "a break isn't cut short", break_is_not_cut_short)
    change.keeps(edit tx, "a turn's clock starts when the turn does", turn_has_full_clock)
  }
}

data Change { before: read State, after: read State, caller: Caller }

// Checks one of the rules in booth_rules.stet against every booth that has changed, and has
// `stet prove` show that no mutation or job can break it. A proof that fails here may name only
// the mutation. A scene that breaks the rule then has its name in the server's log.
fn Change.keeps(
  self,
  edit tx: saved_state.Tx,
  name: Literal,
  rule: fn(Booth?, Booth?, Caller) -> Bool,
) {
  holds = @after.booths.all_changes(@before.booths, (_, was, booth) => rule(was, booth, @caller))
  is_kept = tx.keeps_rule(name, holds)
  proved require is_kept
}
