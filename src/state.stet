// What the server saves, and the rules that it follows. Rows are held in memory, and each change is
// synced to a log on disk before the reply is sent.
part access
part forgetting

import calls
import server/backend { Tx, User }
import server/members
import server/rules
import server/saved_state
import server/store
import ../share/sight { Sight }
import ../share/turns { Seat }
import ./booth { Booth }
import ./booth_rules
import ./chance
import ./roles { Role }

// A form shows the message that follows each `where`.
pub type UserName = Text
  where not it.is_blank() and it.char_count() <= 100, "Enter a name of up to 100 characters."

pub data BoothIndexes {
  open: store.Index<Text>,                // Unfinished booths, by each player's id.
  finished: store.Index<(Text, Moment)>,  // By each player's id, and when the game ended.
  deadline: store.Due,
}

pub BoothIndexes is store.Indexes<Text, Booth> {
  fn add_keys(edit self, _code: Text, booth: Booth) {
    for player in booth.players {
      :person(id) = player else continue
      if booth.is_finished() { @finished.add((id, booth.since)) } else { @open.add(id) }
    }

    @deadline.add(booth.deadline())
  }
}

pub type State {
  // By user id. Show these to others, and not email addresses.
  pub names: store.Table<Text, UserName> = store.Table(),

  // By code. This is private, so other modules reach a booth only through access.stet.
  booths: store.Table<Text, Booth, store.InMemory, BoothIndexes> = store.Table(),
}

pub State is store.Tables

pub const database = saved_state.Database<State>.new()

// Users sign in with an email address that they've shown is theirs, or play as guests. Their
// session is in a cookie.
pub const store_options: saved_state.Options = saved_state.Options {
  members: members.Options {
    token_transport: :cookie,
    names: :confirmed_emails,
    max_guests: 100_000,
    // So that an admin who leaves can be removed by another.
    top_role: Role.admin.rank(),
  },
}

pub State is saved_state.Stored {
  keeps_members = true
  keeps_jobs = true
  staff_role = Role.staff.rank()  // The lowest rank for an export that takes `Staff`.

  // However a game ends, the same change deletes any that it leaves on nobody's list.
  fn add_to_change(before: State, edit after: State, edit _tx: saved_state.Tx) {
    after.forget_pushed_off(before)
  }

  // This runs after every change, whichever mutation, job or sign-up made it. If a rule is broken,
  // nothing is saved. state.tests breaks each one on purpose.
  fn rules(before: State, after: State, edit tx: saved_state.Tx) {
    State { names, booths } = after

    only_own_name = names.all_changes(before.names, (member_id, _, _) => member_id == tx.user_id)
    tx.guard_rule(
      "only staff can set someone else's name",
      only_own_name or tx.role >= Role.staff.rank(),
    )

    has_long_code =
      booths.all_changes(before.booths, (code, was, _) => { was is not none or code.size == 10 })

    kept_code = tx.keeps_rule("a new booth's code has ten characters", has_long_code)
    proved require kept_code

    keeps_its_host = booths.all_changes(before.booths, (_, was, booth) => {
      booth_rules.keeps_its_host(was, booth, tx.user_id)
    })

    kept_host = tx.keeps_rule("a booth's host is whoever opened it", keeps_its_host)
    proved require kept_host

    only_host_sets_up = booths.all_changes(before.booths, (_, was, booth) => {
      booth_rules.only_host_sets_up(was, booth, tx.user_id)
    })

    kept_set_up =
      tx.keeps_rule("only the host sets up, starts or closes a booth", only_host_sets_up)
    proved require kept_set_up

    people_seat_themselves = booths.all_changes(before.booths, (_, was, booth) => {
      booth_rules.people_seat_themselves(was, booth, tx.user_id)
    })

    kept_seats = tx.keeps_rule("nobody is seated by someone else", people_seat_themselves)
    proved require kept_seats

    starts_as_posted = booths.all_changes(before.booths, (_, was, booth) => {
      booth_rules.match_starts_as_posted(was, booth)
    })

    kept_terms = tx.keeps_rule("a game starts as its lobby showed", starts_as_posted)
    proved require kept_terms

    only_goes_forward = booths.all_changes(before.booths, (_, was, booth) => {
      booth_rules.match_only_goes_forward(was, booth)
    })

    kept_history =
      tx.keeps_rule("a game only goes forward, with the same players", only_goes_forward)
    proved require kept_history

    walls_stay = booths.all_changes(before.booths, (_, was, booth) => {
      booth_rules.finished_walls_stay(was, booth)
    })

    kept_walls = tx.keeps_rule("a finished wall never changes", walls_stay)
    proved require kept_walls

    begin_as_posted = booths.all_changes(before.booths, (_, was, booth) => {
      booth_rules.later_walls_begin_as_posted(was, booth)
    })

    kept_deals = tx.keeps_rule("every wall begins as the lobby showed", begin_as_posted)
    proved require kept_deals

    spares_listed = booths.all_changes(before.booths, (code, was, booth) => {
      deleted = was else return true
      booth is not none or deleted.contest is none or after.is_past_every_list(code, deleted)
    })

    tx.guard_rule("a game that's on someone's list isn't deleted", spares_listed)

    host_is_first = booths.all_changes(before.booths, (_, was, booth) => {
      booth_rules.host_keeps_first_seat(was, booth)
    })

    kept_order = tx.keeps_rule("the host has the first seat", host_is_first)
    proved require kept_order

    removed_stay_out = booths.all_changes(before.booths, (_, was, booth) => {
      booth_rules.removed_stay_out(was, booth)
    })

    kept_bar = tx.keeps_rule("a player who was removed doesn't come back", removed_stay_out)
    proved require kept_bar

    no_refunds = booths.all_changes(before.booths, (_, was, booth) => {
      booth_rules.nothing_is_given_back(was, booth)
    })

    kept_coins = tx.keeps_rule("no coin is refunded, and no slice changes hands", no_refunds)
    proved require kept_coins

    own_moves = booths.all_changes(before.booths, (_, was, booth) => {
      booth_rules.players_make_own_moves(was, booth, tx.user_id, tx.now)
    })

    kept_moves = tx.keeps_rule("nobody moves for a player who still has time", own_moves)
    proved require kept_moves

    only_calls_time = booths.all_changes(before.booths, (_, was, booth) => {
      booth_rules.house_only_calls_time(was, booth, tx.user_id)
    })

    kept_choices = tx.keeps_rule("the house never chooses a person's move", only_calls_time)
    proved require kept_choices

    own_word = booths.all_changes(before.booths, (_, was, booth) => {
      booth_rules.players_speak_for_themselves(was, booth, tx.user_id)
    })

    kept_word = tx.keeps_rule("nobody gives up or presses Ready for another", own_word)
    proved require kept_word

    whole_break = booths.all_changes(before.booths, (_, was, booth) => {
      booth_rules.break_is_not_cut_short(was, booth, tx.user_id, tx.now)
    })

    kept_break = tx.keeps_rule("a break isn't cut short", whole_break)
    proved require kept_break

    full_clock = booths.all_changes(before.booths, (_, was, booth) => {
      booth_rules.turn_has_full_clock(was, booth, tx.user_id, tx.now)
    })

    kept_clock = tx.keeps_rule("a turn's clock starts when the turn does", full_clock)
    proved require kept_clock
  }
}
