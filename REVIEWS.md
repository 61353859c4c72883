# Reviews

## 2027-01-08, of 2de37aa
I found nothing wrong in the play, the scores, the stories or the secrets. There are three bugs in the page, and the first loses data.

### What I tried
All of it was on the built server, with the page in Chromium.
- 200 random matches against a model of my own, with 2 to 6 players and 1 to 6 walls. They had illegal moves, the same move sent three times at once, players giving up, and 21 kills. Every view, list of past games and deleted game matched, and a stranger saw nothing.
- Every story, receipt, range and winner of 40 more, read off the page (846 story lines). All were true.
- Five regulars on walls priced 1 to 20, an outage with pages open, a device clock an hour out, double clicks, odd names on a phone, odd codes and house rules, invitations, and the gaps below. A reply took as long whichever window a rival had chosen.

### Bugs
1. **A guest can be signed out for good with no warning.**
   - Input: Bo has an invitation in his mail. He plays as a guest meanwhile, and it's his turn. In the same browser he opens the mailed link, sets a password, and presses "Sign in with it". Password resets use the same screen.
   - Right: he's first told that he'll lose his games, and can back out, as with the Sign out button. A guest has no other way back to them.
   - Seen: he's signed out at once. When he signs in, his game's link says "There's no booth with that code, or its game has started without you."
   - The same happens with two tabs on the welcome screen: play as a guest and host a booth in one, and then sign in to an account in the other. Nothing warns, and the booth is left with a host who can't return.
2. **Escape doesn't always close a story.**
   - Input: in a break, choose a window. Then press Ready while someone else is still awaited, or press Tab twice, or click the page's margin. Press Escape.
   - Right: the story closes. NOTES.md says "It closes by its button or Escape", and README.md says that Ready is meant to be used while it's open.
   - Seen: it stays open. Escape does work straight after choosing the window.
3. **A booth code with no letters in it ends in an error.**
   - Input: on the first screen, type a space, `-` or `..` as the booth code, and press "Join a game".
   - Right: a request for a code, or "There's no booth with that code", as for any other wrong one.
   - Seen: "Something went wrong.", and an uncaught exception in the console.

### For the owner to decide
- **A player can still lose a coin to an outage.** I paused the server for 35 seconds of a 30-second turn, as a sleeping laptop would, and the turn was counted as missed. So was one where the server was down for about 27 of the 30 seconds. Pages took up to 8 seconds to catch up after a restart.
- **Disabling a guest can't be undone.** Staff aren't asked to confirm it, and after Enable the guest is still signed out, with no way back to their games.
- **Lowering the number of walls throws away the host's slices without asking.** Going from 3 to 1 and back gave random walls in place of two that I had filled.
- **A rival can pass for the reader.** With a Cyrillic o in the name "Yоu", their move is logged as "Yоu dropped 3 coins somewhere."
- **A removed player can take a seat again** as a new guest.
- **A script can fill the server.** With 96 MB and many addresses, it took 186,000 empty booths and four minutes, and then hosting was refused. A game that was under way went on.
- **Wrong codes aren't slowed down.** One guest tried 10,000 in 5 seconds, which matters only for an old booth's six characters.
- **A second welcome tab doesn't notice that you've come in.** "Play as a guest" there says only "The server refused that."

## 2027-01-08, a second look, of 83def38
The code is as the first review saw it, so its three bugs still stand. I looked elsewhere, and found two more. The first costs a player coins.

### What I tried
All of it was on the built server, with the page in Chromium.
- Tabs that were really hidden, for 10 seconds to 8 minutes, and eight windows on one game.
- Going from a finished game to its rematch and back, rematches that are full or have started, a booth that's closed under its guests, and Back with a question open.
- Joining by a mailed code with a new, a taken and an invited address, changing a password, and the staff's screen.
- Odd numbers and an edit from elsewhere in the host's forms, a move made offline or on a slow line, and plain HTTP under a local network's name.
- Blank, right-to-left and HTML names, a screen 320 pixels wide, dark mode and high contrast.
- A disk that refuses writes, a second server on the same data, and a journal that's cut in half, altered, empty or missing. The server wouldn't start on any of those journals, and said why.
- 48 players with 50 six-wall matches each, and 288 first screens' worth of live queries. The slowest move took 0.4 seconds.

I couldn't try the Dockerfile or out/backup, since this machine lacks the tool that `stet deploy docker` needs. `stet release` passed, though `--verify` lacks its tool too.

### Bugs
1. **A tab that's been hidden for over a minute can miss a whole turn, with no chime and no change of title.**
   - Input: Ann hosts with 30-second turns. Bo takes the second seat, and reads another tab while they wait for friends. After 90 seconds, Ann starts the game, and it's Bo's turn.
   - Right: within a few seconds his tab chimes and its title is "Your turn", as happens if it's been hidden for only 10 seconds. site/src/booth_screen.stet says that a hidden tab's "title and its chime have to say when it's your turn", and src/game_page.tests has a test by that name.
   - Seen: nothing for 31 seconds. The title then went from "Ann's booth" straight to "Ann's turn", and Bo had lost his turn and a coin. After its first minute, a hidden tab asked the server only once a minute.
   - It depends on when in that minute the turn begins. In nine tries, hidden for 70 seconds to 8 minutes, he was never told in six, and was told 6, 16 and 16 seconds late in the others. In two games that were under way, with longer turns, he was told 28 and 43 seconds late.
2. **A blank character gets past the rules for names.**
   - Input: Bo and Ann are joined by three guests, named U+2800, "Ann" + U+2800 and "You" + U+2800. That's the empty Braille cell, which people paste to get an invisible name. Each drops a coin.
   - Right: they're shown as "Someone", "Ann (2)" and "You (2)". NOTES.md says that spacing and invisible characters don't make a name different, and that a name with nothing visible in it is shown as "Someone".
   - Seen: Bo's plates are headed "You", nothing, "Ann", "Ann" and "You". His log gives a rival's move as "You dropped 1 coin somewhere.", with only a wider space, and another's with no name at all.

### For the owner to decide
- **A full disk costs a player a coin.** I had the server's writes fail for 35 seconds of a 30-second turn. Each of Ann's tries got "This site has no room to save that. Please try again later." Once it could write again, it logged that she had run out of time, and fined her.
- **Right-to-left names jumble the line of who paid.** If Dana pays 3 and Yossi 1, and both names are in Hebrew, it's drawn from left to right as "Paid: 1 Yossi ,3 Dana". On every other line, a player's figure comes after their name.
- **Inviting someone again can take away their role.** It's the only way to send a new link, and the form starts at "member". Sam was invited as staff, and was a member after the second invitation, with no warning.
- **An admin can make a guest an admin by one click,** with no question. Two guests of the same name have identical rows, and an admin can disable the other admins.
- **A tie for "Most generous" names one player.** Bo and Cy each put 3 coins toward Ann's slice, and only Bo was named.
- **A window that's picked while a move is being sent is unpicked** when the reply comes, which shows on a slow line.
- **A built server with no mail settings doesn't print its mail,** though README.md says that the server does. It logs that nobody can join, be invited or reset a password. It prints mail with `SMTP=log`, which README.md doesn't give.
