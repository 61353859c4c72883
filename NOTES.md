# Notes

## Rules that always hold
Playing
- A game is a match of one to six walls, which are played in order.
- A turn is a drop of one to three coins into a closed window, or a peek at one for a coin, which goes to the house.
- Nobody plays out of turn, plays for another person, or spends a coin that they don't have.
- A slice goes to the player whose drop first meets or passes its price, and stays theirs. A wall isn't refilled.
- No coin is ever refunded, and no move is ever taken back. A finished wall never changes.
- A game that's unfinished, or is on anyone's list, is never deleted.
- A peek shows the window's true total at that moment.
- A wall ends when its pie or its coins run out, and no sooner. The game ends with its last wall, or once everyone has given up.
- A player's total is exactly the points of the slices that they took. The highest total wins. Equal totals share the win, and a total of 0 never wins.
- A game starts with the walls, the players and the coins that its lobby showed on the host's screen. The slices, the prices and the players don't change after that.
- Every wall begins with empty windows, and with the slices and coins that the lobby showed. A purse is filled at no other time, and never for a player who has given up.
- Every number in a window's story is true, and the drops in a taken slice's story add up to what the line under it says was paid. Reading a story changes nothing in the game.
- The house never drops, peeks or gives up for a person, and never cuts their turn or their break short.
- Nobody loses a coin or a turn to a deadline that passed while the server was down, and no player can win themselves more time.

Who may see what
- A player sees their own drops and peeks, how many coins everyone has dropped, and every purse and plate.
- Nobody sees which window another player chose unless it has opened. That includes the host, the staff and the house's regulars.
- An open door shows every drop that went into it. Where someone peeked, and their drops into a window that never opens, stay secret even after that wall and the game. A window's story never tells more than its reader may see.
- A hidden tab learns nothing that a visible one wouldn't, and wins its player no more time.
- No sound depends on which window was chosen, since friends may be in the same room.
- Someone who has a booth's code sees its slices and who is waiting there. Once its game starts, only its players see any of it.

Who may do what
- Anyone who is signed in can host a booth, or take a free seat at one whose code they have. Nobody is seated by someone else.
- Only the host fills the windows, sets the house rules, seats a regular, removes another player, starts the game or closes the booth.
- Nothing that a guest does on the page loses them their games, unless they've been warned and have agreed.
- Staff and admins look after accounts, and have no powers in a game. But a player whom they disable misses their turns.

## Other rules
- A new booth's code has ten characters, drawn so that nobody can predict it, and is shown in two groups of five. A code that's typed or in a link is read without regard to case, spaces or hyphens. An older booth keeps its six characters, which are shown as one group.
- The host chooses the number of walls, which is 1 by default. Raising it adds random walls at the end, and lowering it drops the last ones for good.
- Play goes round in the order that people sat down, and anyone with no coins is skipped. The second seat plays first on wall 1, the third on wall 2, and so on round the booth. If that player has given up, the next who's still in plays first, and later walls aren't shifted.
- Between walls there's a break. It ends once everyone who's still in has pressed Ready, or after one turn's time limit. Regulars are always ready, so there's no break if only they are left. A Ready can't be taken back, and not pressing it costs nothing.
- A move or a Ready from a screen that shows an earlier wall is refused. Giving up is accepted from any screen.
- A player whom the host removes can't come back to that booth with the same account, or as the same guest. They can as a new guest.
- Nobody can be in more than 20 unfinished booths. A match counts once, and until it ends, even in a break or if you've given up.
- A booth waits until its host starts or closes it.
- Players who share a name are numbered, as in "Ann (2)", and so is one called "You". Case, spacing and invisible characters don't make a name different, and a name with nothing visible in it is shown as "Someone". The empty Braille cell, U+2800, counts as a space, even in a name that was saved earlier.
- Each turn has a time limit, which the host chooses. Missing it costs a coin. The third miss in a row, and each later one, costs that wall's purse, but the player is still dealt in on the next. A run of misses carries on across walls, and only a drop or a peek ends it. A third miss that an earlier release saved is still in the log as leaving.
- When the server starts, a person's turn that is already overdue begins again, with its whole time limit. That isn't a move or a miss, and doesn't clear their run of misses. A turn that still has time keeps its deadline, an overdue regular just moves, and an overdue break ends, with a whole turn for whoever plays first.
- Giving up leaves the whole match. The player loses their coins, gets no more, and keeps their points, which can still win. It takes coins in their purse or a wall that's still to come. Doing it in a break leaves the finished wall and its log as they were. Whoever remains plays on, even alone.
- Unless the host chooses a number, each wall's purses are equal shares of a quarter more coins than that wall costs, counting every seat. Unspent coins don't carry over.
- The standings give the points of each wall that was played, and the total. The best come first, with ties in seat order, and the winners are marked at the end. In a game of one wall, the plates are the standings.
- On a finished wall, choosing a window opens its story: in a break, at the end or when looking back. It has the reader's own drops and peeks there, and everyone's drops if the slice was taken, oldest first. One story is open at a time. It closes by its button or Escape, when another wall is shown, or when the next one begins, which also takes its reader back to the top of the page. Escape works wherever the focus is, and moves it to the story's window, but if a dialog is open it closes only that.
- A drop in a story says how full it left the window. If that window never opened, the story says that anyone else's moves are secret, and a total may be a range, as in "making 2–4 of 5". That's worked out like the range under the window, and narrowed by the reader's peeks, even later ones.
- Where a lobby of several walls is one column wide, as on a phone, the players, the house rules and the button to leave or close the booth come before wall 1. The house rules give each wall's coins in order, or one number if they're all the same.
- The list of open games has those where it's your turn first, and then the breaks that await you. A finished match has one row, with the slices and points of all its walls.
- The first player to ask for a rematch hosts it, with the same house rules and regulars, and as many walls, all new. The others join if they choose. Once it's closed or over, or has started without someone, they can ask for another.
- A person's list has their latest 50 finished games, and regulars have no list. A finished game is deleted once it's on the list of none of its players, and its link then answers as a code that was never used does. Each start also deletes any that are left over: those that an earlier release kept, and one that was on no list when it ended because the server's clock had been set back.
- A booth's tab that's hidden gives each turn and break within about five seconds, however long it has been hidden. Its title changes, and it chimes once for its player's turn.
- A page plays one move's sound at a time. If more than six are waiting, it plays only the last six. The log has them all.
- The staff's list shows 100 people at a time, with accounts before guests, and each in the order that they joined. Someone who is invited counts as an account. A page number past the end shows the last page.
- Anyone can play as a guest, by giving a name. Guests are kept, up to 100,000. A guest who signs out can't get back to their games, and those don't move to an account.
- A guest is asked first if they sign out, sign in, create an account or press "Sign in with it", in any of that browser's tabs. Agreeing signs them out at once, except that a sign-in with the wrong password leaves them as they were. If the page can't find out whether there's a guest, it doesn't go on.
