# Reviews

## 2027-01-08, of 2de37aa
I found nothing wrong in the play, the scores, the stories or the secrets. There are three bugs in the page, and the first loses data.

### What I tried
All of it was on the built server, with the page in Chromium.
- 200 random matches against a model of my own, with 2 to 6 players and 1 to 6 walls. They had illegal moves, the same move sent three times at once, players giving up, and 21 kills. Every view, list of past games and deleted game matched, and a stranger saw nothing.
- Every story, receipt, range and winner of 40 more, read off the page (846 story lines). All were true.
- Five regulars on walls priced 1 to 20, an outage with pages open, a device clock an hour out, double clicks, odd names on a phone, odd codes and house rules, invitations, and the gaps below. A reply took as long whichever window a rival had chosen.

### Bugs
1. **A guest can be signed out for good with no warning.**
   - Input: Bo has an invitation in his mail. He plays as a guest meanwhile, and it's his turn. In the same browser he opens the mailed link, sets a password, and presses "Sign in with it". Password resets use the same screen.
   - Right: he's first told that he'll lose his games, and can back out, as with the Sign out button. A guest has no other way back to them.
   - Seen: he's signed out at once. When he signs in, his game's link says "There's no booth with that code, or its game has started without you."
   - The same happens with two tabs on the welcome screen: play as a guest and host a booth in one, and then sign in to an account in the other. Nothing warns, and the booth is left with a host who can't return.
2. **Escape doesn't always close a story.**
   - Input: in a break, choose a window. Then press Ready while someone else is still awaited, or press Tab twice, or click the page's margin. Press Escape.
   - Right: the story closes. NOTES.md says "It closes by its button or Escape", and README.md says that Ready is meant to be used while it's open.
   - Seen: it stays open. Escape does work straight after choosing the window.
3. **A booth code with no letters in it ends in an error.**
   - Input: on the first screen, type a space, `-` or `..` as the booth code, and press "Join a game".
   - Right: a request for a code, or "There's no booth with that code", as for any other wrong one.
   - Seen: "Something went wrong.", and an uncaught exception in the console.

### For the owner to decide
- **A player can still lose a coin to an outage.** I paused the server for 35 seconds of a 30-second turn, as a sleeping laptop would, and the turn was counted as missed. So was one where the server was down for about 27 of the 30 seconds. Pages took up to 8 seconds to catch up after a restart.
- **Disabling a guest can't be undone.** Staff aren't asked to confirm it, and after Enable the guest is still signed out, with no way back to their games.
- **Lowering the number of walls throws away the host's slices without asking.** Going from 3 to 1 and back gave random walls in place of two that I had filled.
- **A rival can pass for the reader.** With a Cyrillic o in the name "Yоu", their move is logged as "Yоu dropped 3 coins somewhere."
- **A removed player can take a seat again** as a new guest.
- **A script can fill the server.** With 96 MB and many addresses, it took 186,000 empty booths and four minutes, and then hosting was refused. A game that was under way went on.
- **Wrong codes aren't slowed down.** One guest tried 10,000 in 5 seconds, which matters only for an old booth's six characters.
- **A second welcome tab doesn't notice that you've come in.** "Play as a guest" there says only "The server refused that."
