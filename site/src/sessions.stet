// The calls that end or replace this browser's sign-in. A guest has no other way to their games, so
// each of these asks a guest first.
import widgets/dialog
import ../../src/account

pub fn sign_out(is_guest: Bool) {
  if not is_guest or await agrees_to_lose_games("Sign out?") { Server.sign_out("/") }
}

pub fn sign_in(email: Text, password: Text) {
  await Server.account.sign_in(email, password)
}

// Returns false if a guest backs out.
pub fn join(name: account.UserName, email: Text, password: Text, code: Text?) -> Bool {
  await Server.account.join(name, email, password, code)
  true
}

fn agrees_to_lose_games(question: Str) -> Bool {
  await dialog.confirm(
    question,
    detail: "A guest has no password, so you won't be able to get back to your games.",
    accept: "Sign out for good",
    is_destructive: true,
  )
}
