# Notes

## Open questions
- Is six months long enough for rule 22? Stet erases unsaved changes that nobody has opened for that long, and has no setting for it.

## Who may do what
| Who | May |
|-|-|
| A visitor | Read how to play, join and sign in. |
| A player | Build and practice with their own strategies. Enter one in each open tournament, and replace or withdraw it until closing. See every tournament, who has entered, and its standings and replays. See every season and its table. |
| A host | Do all that a player may, even in a tournament that they host. Start a tournament, and change, close or call off one of their own. Start a season, and edit, finish or delete one of their own. Put their own tournaments in their own seasons, and take them out. Invite and disable players. |
| An admin | Do all that a host may, to anyone's tournament or season. Give out roles. |

## Rules that always hold
1. Nobody else sees my strategies or my entry's table, not even a host or an admin, and not even after closing. Until closing, they don't see my entry's name either.
2. Only I can change my strategies, or make, replace or withdraw my entry.
3. Once a tournament has closed, or its closing time has come, no entry is added, changed or removed, and it can't be reopened or called off.
4. Only a tournament's host or an admin sets its payoffs, its rounds and how often moves are misheard. Those don't change while anyone is entered.
5. At closing, every entry meets every other, once.
6. Every pairing faces the same pattern of mishearings, and plays it from both sides.
7. A match's score is the sum of the payoffs in its replay, and my total is the sum of my matches' scores.
8. Results never change. That includes their feuds and blame, even if the rules for those have changed since.
9. If two strategies wouldn't have feuded at all with everything heard right, every feud between them names a mishearing.
10. A blamed mishearing really happened in that leg, before the feud broke out.
11. A replay lists all of its feuds, and nothing that isn't one.
12. No allowed tournament is too large to be saved at closing, on a server with memory to spare. Every replay stays in memory for good, and README.md has the sizes under "Putting it online".
13. Once someone is disabled or demoted, no invitation that they had out lets anyone in.
14. Nobody can take a name that another account has, even if two ask at once.
15. My season total is the sum of my best results, worked out from the standings of just that season's tournaments.
16. Once a tournament has closed, or its closing time has come, nobody can change which season it's in, or how its results count there. So that season's number that count is fixed, and it can't be deleted.
17. A finished season's points, places and champions never change, even if the way of scoring has changed since. It can't be edited, added to, reopened or deleted.
18. Only a season's host or an admin runs it. It holds up to 20 tournaments, and a tournament is in one season at most.
19. Nobody can come to have over 1,000 invitations out.
20. A strategy that a season shows for me is one that I myself entered in that season.
21. Once a season has finished, the strategies that it names never change.
22. My unsaved changes to a strategy stay on that device until I save them, undo them or sign out, or someone else signs in there. Nobody else is shown them, and signing out erases them.
23. Nothing is closed, called off, finished or deleted on a confirmation that has gone out of date.

## Other rules that you'd notice
- A strategy has 1 to 8 states, and starts in the first. A player can keep 50 strategies.
- Only pressing "Sign out" counts as signing out. A session that expires, or is ended by a new password or by disabling, leaves unsaved changes for that player's next sign-in on the device. So does "Sign in with it" after choosing a password, and so does someone else's signing in.
- A payoff is from 0 to 100, and goes by the moves that were made. A mishearing only changes which state the listener goes to.
- A match has two legs, each of 10 to 200 rounds. Both strategies start afresh in the second leg, where each mishears the rounds that the other did in the first.
- Up to 50% of moves can be misheard. The number in a leg is exactly that share, rounded up, and where they fall is drawn at closing.
- A feud is two or more rounds in a row without both sides sharing, in which each side grabs at least once.
- A feud breaks out in the round by which it has met that test. It's a misunderstanding if that round would have been in no feud, had both sides heard everything right since the previous feud. The mishearings that changed its moves up to that round are blamed, but not earlier ones that canceled out. Where either of two would have led to the same moves, the later one is.
- A feud with nothing blamed by that rule is still a misunderstanding if, with the whole leg heard right, no feud would have been going on in or after the round in which it broke out. Its mishearings are chosen in the same way, but from the start of the leg, so one mishearing can be behind several feuds. Each is still a separate feud, with its own length.
- A replay says who grabbed first in a feud with nothing blamed, and that it "was coming anyway". If anyone who grabbed in its first round had misheard the round just before, it says that too. Such a feud still isn't a misunderstanding.
- In a high-contrast theme, a share is a hollow circle and a grab a solid diamond, on every screen. A misheard move has a dashed ring, or a filled one if it's blamed. A feud's rounds are boxed, in a double line if it's a misunderstanding.
- Entering or withdrawing is refused if the player's entry has changed since their screen showed it, as from another device.
- An entry is a copy. Editing or deleting the strategy afterwards leaves the entry as it was.
- A tournament's screen shows a player their own entry's table at every stage, even if nobody else entered. "Copy to your workshop" adds it as a new strategy, within the 50, and opens that. The entry stays as it is.
- The confirmation for withdrawing warns that the entered version will be lost if that strategy has since been deleted or its table changed, even if the player has another copy. A new nickname is such a change, and a new name isn't. Withdrawing is refused if that happens after a confirmation that didn't warn.
- Closing shows each entry's name and its moves. A patient reader may guess a table from those, and from what's blamed, which is worked out from the hidden tables. That's acceptable.
- A host who wants another game once someone has entered can call the tournament off and start a new one.
- A tournament takes up to 40 entries. It closes by itself if it has a closing time, however few have entered. Its host can close it sooner, once there are two.
- Closing a tournament or calling it off is refused if its details have changed, or someone has entered or withdrawn, since the confirmation was opened. An earlier change doesn't matter, once the screen has shown it. Nor does someone's replacing their entry, which is their secret.
- If a closing on time can't be saved, as when the disk is full, it's tried again at least once a minute, and counts as having closed at its time. Until then it's shown as closed and waiting for results. Its entries are locked, and nobody can change it, close it or call it off.
- Players with equal totals share a place, and the next place is skipped.
- A bar in the standings shows how far that total is above or below the tournament's average. The one that's furthest from it fills its side.
- Nobody can remove another's entry, except by calling its tournament off. If a player is disabled, their entries stay and play.
- A season has a title, like a tournament's, and counts each player's best 1 to 20 results. A host who is made a player no longer runs theirs.
- Putting an open tournament in a season, or taking it out, takes someone who may run both. Moving it takes someone who may run both seasons too, and is refused if it has moved since their screen showed it. Its entries stay.
- Calling a tournament off takes it out of its season, and deleting a season leaves its tournaments open, in no season. Neither needs the other's host, where an admin has put one host's tournament in another's season.
- Each entrant gets 1 season point, plus 2 for each entrant with a lower total, plus 1 for each other entrant with the same total.
- A tournament with fewer than two entries gives no points and no win, and puts nobody in the table. It still has a column, of dashes, and still counts toward the 20.
- Of a player's equal results, the one that closed first counts first. Of tournaments that close at the same moment, the one that was started first comes first.
- The highest season total leads, and equal totals go by the most wins. A win is any first place in the season, even one that's shared or doesn't count.
- Players who are still level share a place, and the next place is skipped. They're listed by their current names, whatever the case or accents. Disabled players stay.
- Under each player's name, a season's table has the strategy that they entered in the last of its tournaments that gave them points, whether or not that result counts. It has the name that it was entered under.
- A sole leader or champion is named with that strategy, on the season's screen and the home page. Joint ones are named without.
- The table's columns are numbered in order of closing, and their titles are listed by number under it. Both link to the standings.
- A season that holds 20 tournaments, open or closed, isn't offered for hosting another or for putting one in. If the season that was chosen on the hosting form is no longer offered, the form says so.
- A season can be finished once it holds a tournament, and all that it holds have results. Whoever is first is then champion, jointly if level.
- If none of them gave points, it finishes with no champion, as the confirmation and its screen say. The home page no longer lists it, but its tournaments still link to it.
- Finishing or deleting a season is refused if its details, its tournaments or their results have changed since the confirmation was opened. An earlier change doesn't matter, once the screen has shown it.
- Someone with 1,000 invitations out can send one of their own again, but not a new one or someone else's. Anyone who had more before there was a limit keeps them, on the same terms.
- An invitation can be withdrawn until it's accepted, which ends its link and frees its address. A host can only withdraw a player's.
- An invitation belongs to whoever sent it last, even if someone else changes its role. When they're disabled or given any lower role, each of theirs that hasn't been accepted ends as if it had been withdrawn. Enabling or promoting them doesn't bring it back.
- People shows how many invitations each person has out. One whose link has expired still counts, and holds its address and its name, until it's withdrawn or ended.
- Joining, inviting and renaming refuse a name that another account has, even a disabled or invited one. Two names are the same if they differ only in case, in spaces at the ends, or in how many spaces stand together. Any kind of space counts, and it makes no difference how an accent was typed. Names that only look alike are allowed.
- Someone who is joining is only told that their name is taken once they've given their code, so that a visitor can't ask who is in the club. They can then pick another, with the same code.
- Renaming frees the old name, and so does the end of an invitation, or sending it again under another. Anyone may change the case or spacing of their own name, and inviting an address again may repeat its name.
- Accounts that already shared a name keep it until they change more than its case or spacing. Results show a player's current name.
- An admin who is added at start-up is the first free one of "Admin", "Admin 2", "Admin 3" and so on.
