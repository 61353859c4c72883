# Notes

## Rules that always hold
Playing
- A game is a match of one to six walls, which are played in order.
- A turn is a drop of one to three coins into a closed window, or a peek at its true total for a coin, which goes to the house.
- Nobody plays out of turn, plays for another person, or spends a coin that they don't have.
- A slice goes to the player whose drop first meets or passes its price, and stays theirs. A wall isn't refilled.
- No coin is ever refunded, and no move is ever taken back. A finished wall never changes.
- A wall ends when its pie or its coins run out, and no sooner. The game ends with its last wall, or once everyone has given up.
- A player's total is exactly the points of the slices that they took. The highest total wins. Equal totals share the win, and a total of 0 never wins.
- A game starts with the walls, the players and the coins that its lobby showed on the host's screen, and those don't change. Every wall begins with empty windows and those coins. A purse is filled at no other time, and never for a player who has given up.
- Every number in a window's story is true, and the drops in a taken slice's story add up to what the line under it says was paid.

Time and keeping
- The house never drops, peeks or gives up for a person, and never cuts their turn or their break short. No player can win themselves more time.
- Nobody loses a coin or a turn to a deadline that passed while the server was down. When it starts, a person's overdue turn begins again with its whole time limit, which isn't a move or a miss, and doesn't clear their run of misses. A turn that still has time keeps its deadline, an overdue regular just moves, and an overdue break ends, with a whole turn for whoever plays first.
- A game is deleted only when it's finished and on the list of none of its players. A person's list has their latest 50, and regulars have none. It's deleted as it leaves the last list, or at the next start if it was left over by an earlier release or a clock that was set back. Its link then answers as a code that was never used does.

Who may see what
- A player sees their own drops and peeks, how many coins everyone has dropped, every purse and plate, and every drop that went into a window that has opened.
- Nobody sees where another player peeked, or their drops into a window that's still closed, even after the game. That includes the host, the staff and the house's regulars, and goes for a story and a hidden tab too.
- No sound depends on which window was chosen, since friends may be in the same room.
- Someone who has a booth's code sees its slices and who is waiting there. Once its game starts, only its players see any of it.

Who may do what
- Anyone who is signed in can host a booth, or take a free seat at one whose code they have. Nobody is seated by someone else.
- Only the host fills the windows, sets the house rules, seats a regular, removes another player, starts the game or closes the booth.
- Nothing that a guest does on the page loses them their games, unless they've been warned and have agreed. Those games don't move to an account. So a guest is asked first if they sign out, sign in, create an account or press "Sign in with it", in any of that browser's tabs. Agreeing signs them out at once, except that a sign-in with the wrong password leaves them as they were. If the page can't find out whether there's a guest, it doesn't go on.
- Staff and admins look after accounts, and have no powers in a game. But a player whom they disable misses their turns.

## Other rules
Booths
- A new booth's code has ten characters, and is shown in two groups of five. A code that's typed or in a link is read without regard to case, spaces or hyphens.
- A booth has one wall by default. Raising the number adds random walls at the end, and lowering it drops the last ones.
- Unless the host chooses a number, each wall's purses are equal shares of a quarter more coins than that wall costs, counting every seat. Unspent coins don't carry over.
- Nobody can be in more than 20 unfinished booths. A match counts once, and until it ends, even in a break or if you've given up.
- Players who share a name are numbered, as in "Ann (2)", and so is one called "You". Case, spacing and invisible characters don't make a name different, and a name with nothing visible in it is shown as "Someone". The empty Braille cell counts as a space.
- The first player to ask for a rematch hosts it, with the same house rules and regulars, and as many walls, all new. The others join if they choose. Once it's closed or over, or has started without someone, they can ask for another.

Turns and breaks
- Play goes round in the order that people sat down, and anyone with no coins is skipped. The second seat plays first on wall 1, the third on wall 2, and so on round the booth. If that player has given up, the next who's still in plays first, and later walls aren't shifted.
- The third missed turn in a row, and each later one, costs that wall's purse, but the player is still dealt in on the next. A run of misses carries on across walls, and only a drop or a peek ends it.
- Regulars are always ready, so there's no break if only they are left. A Ready can't be taken back, and not pressing it costs nothing.
- A move or a Ready from a screen that shows an earlier wall is refused. Giving up is accepted from any screen.
- Giving up leaves the whole match. The player loses their coins, gets no more, and keeps their points, which can still win. It takes coins in their purse or a wall that's still to come. Doing it in a break adds nothing to the finished wall's log. Whoever remains plays on, even alone.

The page
- Where a lobby of several walls is one column wide, as on a phone, the players, the house rules and the button to leave or close the booth come before wall 1. The house rules give each wall's coins in order, or one number if they're all the same.
- The standings give the points of each wall that was played, and the total. The best come first, with ties in seat order, and the winners are marked at the end. In a game of one wall, the plates are the standings.
- A story can be opened in a break, at the end or when looking back, and lists its moves oldest first. One is open at a time. It closes by its button or Escape, when another wall is shown, or when the next one begins, which also takes its reader back to the top of the page. Escape works wherever the focus is, and moves it to the story's window, but if a dialog is open it closes only that.
- A drop in a story says how full it left the window. If that window never opened, the story says that anyone else's moves are secret, and a total may be a range, as in "making 2–4 of 5". That's worked out like the range under the window, and narrowed by the reader's peeks, even later ones.
- A booth's tab that's hidden gives each turn and break within about five seconds, however long it has been hidden. Its title changes, and it chimes once for its player's turn.
- A page plays one move's sound at a time. If more than six are waiting, it plays only the last six. The log has them all.
- The list of open games has those where it's your turn first, and then the breaks that await you. A finished match has one row, with the slices and points of all its walls.
- The staff's list shows 100 people at a time, with accounts before guests, and each in the order that they joined. Someone who is invited counts as an account. A page number past the end shows the last page.
