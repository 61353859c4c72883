// The calls that end or replace this browser's sign-in. A guest has no other way to their games, so
// each of these asks a guest first.
import calls
import widgets/dialog
import ../../src/account

const question_for_account = "You're playing as a guest. Sign out to use an account?"

pub fn sign_out(is_guest: Bool) {
  if not is_guest or await agrees_to_lose_games("Sign out?") { Server.sign_out("/") }
}

pub fn sign_in(email: Text, password: Text) {
  if await has_guest() and not await agrees_to_lose_games(question_for_account) { return }
  await Server.account.sign_in(email, password)
}

// Returns false if a guest backs out.
pub fn join(name: account.UserName, email: Text, password: Text, code: Text?) -> Bool {
  if await has_guest() {
    if not await agrees_to_lose_games(question_for_account) { return false }

    // The server lets no guest join, and `Server.sign_out` would reload and so empty the form.
    await ByCookie.sign_out()
  }

  await Server.account.join(name, email, password, code)
  true
}

fn agrees_to_lose_games(question: Str) -> Bool {
  await dialog.confirm(
    question,
    detail: "A guest has no password, so you won't be able to get back to your games.",
    accept: "Sign out for good",
    is_destructive: true,
  )
}

// A visitor's page gets a visitor's answers from `Server`, even once a guest has come in by another
// tab. These make the same calls with nothing but the browser's cookie.
port ByCookie at "/_calls" {
  is_guest(body arguments: Text) readonly -> Bool at "POST /guests/is_guest"
  sign_out() at "POST /sign_out"
}

// Whether a guest is signed in on this browser now. It waits out an outage for as long as a sign-in
// does, and then fails.
pub fn has_guest() -> Bool {
  await calls.with_timeout(30s, () => {
    await calls.with_retries(() => await ByCookie.is_guest("\{}"), tries: 7)
  }) catch error {
    if error.kind is :signed_out { return false }
    fail error
  }
}
