# Reviews

## 2027-01-09, at 589b782
I found no wrong score, place, champion or strategy, and no way to change what isn't yours. One bug loses unsaved work, and three are small. All were seen on the built server, in Chromium where it's the page.

**What I tried.**
- 30 tournaments of classic and random tables, with their 7,200 legs played again in Python from NOTES.md. Every move, total and feud agreed, and so did which feuds are misunderstandings.
- Closing, withdrawing, calling off, moving, deleting and finishing all at once, and then a crash. Two admins removing each other. Visitors, and invitations that are sent again, promoted or disabled.
- Screens left open through a closing, including one that stalls on a bad network. A Finish dialog that had gone out of date. One table edited on two devices, 50 strategies, and random clicking.
- Closing times at a change of the clocks and in the year 9999, bad addresses, and long, marked-up and right-to-left names at 390 and 1,280 pixels.
- A season that was finished by the build before this ticket. It names its champion's strategy.
- 770 closings of the costliest known tables, with up to 5,449 blamed mishearings in a leg. All were saved. A new search found no tables that are much costlier.

### Bugs, worst first
1. **A table that isn't saved is erased when a session ends, though the player never signed out.**
   - Input: Ann opens her copy of Tester, presses "Remove B", and closes the tab without saving. She changes her password on another device. Back on the first, she opens the strategy and signs in. In a scene, it also happens with no change of password, if she edits 29½ days after signing in and returns 20 hours later. Every session ends after 30 days.
   - Right: her three states are there, "Not saved yet", as they are if the session hasn't ended. NOTES.md says that such changes stay "until they're saved or undone or the player signs out".
   - Seen: the four saved states, marked "Saved", and "Your last change may not have been saved before you left. Please check." Her changes can't be got back.
2. **Two Turkish names that differ only in case are both allowed.**
   - Input: Ann renames herself "Işık", and Bo then renames himself "IŞIK". Or "İpek" and "ipek".
   - Right: Bo is refused, as for "Straße" and "STRASSE". NOTES.md says that names are the same if they differ only in case.
   - Seen: both are accepted.
3. **A right-to-left strategy name garbles the count of feuds beside it.**
   - Input: an opponent enters "صقر", and your match with it has 6 feuds. Open the tournament, and look under "You came…".
   - Right: the name, and then "6 feuds".
   - Seen: from left to right, "6", the dot, the name and "feuds". With a Hebrew name that ends in 2, the line starts "6 · 2".
4. **A space before a name, which doesn't show, moves that player up among those who are level.**
   - Input: "Zed" with two spaces before it and "Maximiliane Featherstonehaugh-Cholmondeley" have the same season total and wins.
   - Right: Maximiliane is listed first. NOTES.md lists level players by name, and counts spaces at the ends as no part of one.
   - Seen: Zed is first. Their places are right.

### Known gaps, for the owner to decide
README.md or NOTES.md names each of these. I tried them, and they could hurt someone.
1. **Replays give whole tables away.** NOTES.md accepts that a patient reader may guess one, but it takes no patience. Ten tables of 4 to 8 states played the usual game once. From the replays, a 20-line script run by a member who hadn't entered rebuilt all ten, in under two seconds. Each copy plays exactly as its original does, against anything. So a strategy that's entered again later in a season is no secret from someone who tries.
2. **One stranger can fill a tournament.** one+0@example.com to one+39@example.com, which are usually one mailbox, joined from one machine and took all 40 places in under two seconds. With all 40 disabled, a member was still told "This tournament is full."
3. **Full memory stops more than closing.** With STET_MEMORY=512M and the costliest tables, the ninth closing on time waited for over half a minute, and was then saved. After that a player couldn't save a strategy ("This site has no room to save that") until a restart. README.md warns only that a tournament can't close. Closing by hand was refused at the fifth, with the advice to "ask for less at a time".
4. **A removed admin can come back by an invitation from before senders were recorded.** On 8277c5d, an admin invited another address as an admin. After upgrading and disabling them, the link still let in an admin.
5. **A player can pass as the admin.** "Admin" was accepted with a zero-width space, a soft hyphen or a Cyrillic A. So was a name that shows as nothing, U+3164.
6. **"This feud was coming anyway" is sometimes said of rounds that would have had no feud** with everything heard right. That was 227 of my 16,761 feuds, all between tables that would have feuded later. It changes no score.

Also noticed, and only a matter of looks: at 390 pixels, a strategy called "ForgivingTitForTwoTatsVersion2" pushes a tournament's season points past the edge. A name of 100 letters with no spaces makes a replay's whole screen scroll sideways.
