// What the screens share.
import avatar { Avatar }
import icons { Icon }
import widgets/dialog
import widgets/toasts
import widgets/tooltips
import ../../src/account
import ../../src/guests
import ./how_to_play { HowToPlay }
import ./sessions
import ./sign_in { SignInAgain }
import ./slice_art { SliceArt }
import ./sounds

// Goes around every screen.
pub view Layout(children: view()) {
  <title>"The Last Coin Wins Pie"</title>
  if Server.session_ended { <SignInAgain/> }

  // An invisible screen keeps its typing and its scroll position.
  <div class.signed-out={Server.session_ended}>children()</div>
  <dialog.ConfirmDialog/>

  // The last title wins, and the screen's may be private.
  if Server.session_ended { <title>"Sign in again"</title> }
}

// Goes around the screens that look after accounts.
pub view FormLayout(children: view()) in Layout { <main class="flow narrow">children()</main> }

// Goes around the screens where people play.
pub view DinerLayout(children: view()) in Layout {
  live name = await Server.account.my_name()
  live is_guest = await Server.guests.is_guest()
  var shows_rules = false

  task live { await Server.follow_changes() }

  <header class="masthead">
    <a class="wordmark" href="/" aria-label="Your games">
      <SliceArt flavor={:cherry}/>
      <span>"The Last Coin Wins Pie"</span>
    </a>
    <sounds.MuteButton/>
    <button
      class="ghost icon"
      aria-label="How to play"
      data-tip="How to play"
      on.click={@shows_rules = true}
    >
      <Icon name={icons.book_open}/>
    </button>
    <button
      class="ghost icon"
      aria-label="Sign out"
      data-tip="Sign out"
      on.click={await sessions.sign_out(@is_guest)}
    >
      <Icon name={icons.log_out}/>
    </button>
    <a href="/account" aria-label="Your account" data-tip={@name}><Avatar name={@name}/></a>
  </header>
  <main class="floor">children()</main>
  if @shows_rules {
    <dialog.Dialog aria-label="The rules" on.close={@shows_rules = false}>
      <div class="stack">
        <h2>"How to play"</h2>
        <HowToPlay/>
        <button on.click={@shows_rules = false}>"Got it"</button>
      </div>
    </dialog.Dialog>
  }
  <toasts.ToastList/>
  <tooltips.Tooltips/>
}

// An input and its label. If what's typed is refused, Stet puts the reason after the label, inside
// the div.
pub view Field(label: Str, ...input) {<div><label>{label} <input .../></label></div>}
