# Notes

## Open questions
There are none.

## Rules that always hold
1. Nobody else sees my strategies or my entry's table, not even a host or an admin, and not even after closing. Until closing, they don't see my entry's name either.
2. Only I can change my strategies, or make, replace or withdraw my entry. Nobody else can remove that entry, except by calling its tournament off.
3. Only a tournament's host or an admin runs it. Its payoffs, its rounds and how often moves are misheard don't change while anyone is entered.
4. Once a tournament has closed, or its closing time has come, no entry is added, changed or removed, and it can't be reopened or called off. Nobody can change which season it's in, and that season can't be deleted or change how many results count.
5. At closing, every entry meets every other, once. Every pairing faces the same pattern of mishearings, and plays it from both sides.
6. No allowed tournament is too large to be saved at closing, on a server with memory to spare.
7. A match's score is the sum of the payoffs in its replay, and my total is the sum of my matches' scores.
8. A replay lists all of its feuds, and nothing that isn't one. A blamed mishearing really happened in that leg, before the feud broke out. If two strategies wouldn't have feuded at all with everything heard right, every feud between them names a mishearing.
9. Results never change. That includes their feuds and blame, even if the rules for those have changed since.
10. Only a season's host or an admin runs it. It holds up to 20 tournaments, and a tournament is in one season at most.
11. My season total is the sum of my best results, worked out from the standings of just that season's tournaments. A strategy that it shows for me is one that I myself entered there.
12. A finished season's points, places, champions and strategies never change, even if the way of scoring has changed since. It can't be edited, added to, reopened or deleted.
13. An invitation belongs to whoever sent it last, even if someone else changes its role. Once they're disabled or given any lower role, each of theirs that hasn't been accepted ends for good, as if it had been withdrawn. Nobody can come to have over 1,000 out, so someone who has that many can only send one of their own again.
14. Nobody can take a name that another account has, even a disabled or invited one, and even if two ask at once. Names are the same if they differ only in case, in spaces of any kind at the ends or standing together, or in how an accent was typed. Anyone may respell their own in those ways, even if they already shared it with another account.
15. My unsaved changes to a strategy stay on that device until I save them, undo them or press "Sign out", or they go unopened for six months. If my session ends in any other way, or someone else signs in there, they wait for my next sign-in. Nobody else is shown them.
16. Nothing is closed, called off, finished or deleted on a confirmation that has gone out of date.
    - A host's decision goes by how things stood when its confirmation was opened, so an earlier change doesn't matter once the screen has shown it. For a tournament, that's its details and who has entered, and not which strategies. For a season, it's its details, its tournaments and their results.
    - Withdrawing an entry and deleting a strategy go by what the screen showed, as entering does. So a change from another device refuses the first try.

## Other rules that you'd notice
### Strategies and entries
- A strategy starts in its first state.
- An entry is a copy. Editing or deleting the strategy afterwards leaves the entry as it was, and the screens say that an older version is entered even if only its name has changed.
- A tournament's screen shows a player their own entry's table at every stage. "Copy to your workshop" adds it as a new strategy, and opens that.
- The confirmation for withdrawing warns that the entered version will be lost if that strategy has since been deleted or its table changed, even if the player has another copy. A new nickname is such a change, and a new name isn't. Withdrawing is refused if that happens after a confirmation that didn't warn.

### Tournaments
- A tournament closes by itself if it has a closing time, however few have entered. Its host can close it sooner, once there are two.
- If a closing on time can't be saved, as when the disk is full, it's tried again at least once a minute, and counts as having closed at its time. Until then it's shown as closed and waiting for results.
- A payoff is from 0 to 100, and goes by the moves that were made. A mishearing only changes which state the listener goes to.
- A match has two legs, each of 10 to 200 rounds. Both strategies start afresh in the second leg, where each mishears the rounds that the other did in the first.
- Up to 50% of moves can be misheard. The number in a leg is exactly that share, rounded up, and where they fall is drawn at closing.
- Players with equal totals share a place, and the next place is skipped.
- A bar in the standings shows how far that total is above or below the tournament's average. The one that's furthest from it fills its side.

### Feuds
- A feud is two or more rounds in a row without both sides sharing, in which each side grabs at least once. It breaks out in the round by which it has met that test.
- It's a misunderstanding if that round would have been in no feud, had both sides heard everything right since the previous feud. The mishearings that changed its moves up to that round are blamed, but not earlier ones that canceled out. Where either of two would have led to the same moves, the later one is.
- A feud with nothing blamed by that rule is still a misunderstanding if, with the whole leg heard right, no feud would have been going on in or after the round in which it broke out. Its mishearings are chosen in the same way, but from the start of the leg, so one mishearing can be behind several feuds.
- A replay says who grabbed first in a feud with nothing blamed, and that it "was coming anyway". If anyone who grabbed in its first round had misheard the round just before, it says that too.
- In a high-contrast theme, a share is a hollow circle and a grab a solid diamond, on every screen. A misheard move has a dashed ring, or a filled one if it's blamed. A feud's rounds are boxed, in a double line if it's a misunderstanding.

### Seasons
- A season counts each player's best 1 to 20 results. Of equal results, the one that closed first counts first. Of tournaments that close at the same moment, the one that was started first comes first.
- Each entrant gets 1 season point, plus 2 for each entrant with a lower total, plus 1 for each other entrant with the same total.
- A tournament with fewer than two entries gives no points and no win, and puts nobody in the table. It has a column of dashes, and counts toward the 20.
- The highest season total leads, and equal totals go by the most wins. A win is any first place in the season, even one that's shared or doesn't count. Players who are still level share a place, and are listed by name, whatever the case or accents.
- The table shows each player's latest strategy under the name that it was entered with, whether or not that result counts. A sole leader or champion is named with that strategy, and joint ones without.
- The table's columns are numbered in order of closing, and their titles are listed by number under it. Both link to the standings.
- An open tournament keeps its entries when it's moved into or out of a season. Putting it in one is refused if it has moved since the host's screen showed it.
- Calling a tournament off takes it out of its season, and deleting a season leaves its tournaments open, in no season. Neither needs the other's host.
- A full season isn't offered for hosting another tournament or for putting one in. If the season that was chosen on the hosting form is no longer offered, the form says so.
- Whoever is first when a season finishes is champion, jointly if level. If none of its tournaments gave points, it has no champion and the home page no longer lists it, though its tournaments link to it.

### People
- A visitor can read how to play, join and sign in. A player can see every tournament and season, and enter one strategy in each open tournament. A host can also run tournaments and seasons of their own, and invite and disable players. An admin can run anyone's, give out roles, and demote or disable another admin.
- A host who is made a player no longer runs their tournaments or seasons. A disabled player's entries stay and play, and they stay in a season's table.
- An invitation can be withdrawn until it's accepted, which ends its link and frees its address and its name. A host can only withdraw a player's. People shows how many each person has out, counting those whose links have expired.
- Someone who is joining is only told that their name is taken once they've given their code, and can then pick another with the same code. Renaming frees the old name, and results show the new one. Inviting an address again may repeat its name, or free it by giving another.
- An admin who is added at start-up is the first free one of "Admin", "Admin 2", "Admin 3" and so on.
