# Reviews

## 2027-01-09, at 589b782
I found no wrong score, place, champion or strategy, and no way to change what isn't yours. One bug loses unsaved work, and three are small. All were seen on the built server, in Chromium where it's the page.

**What I tried.**
- 30 tournaments of classic and random tables, with their 7,200 legs played again in Python from NOTES.md. Every move, total and feud agreed, and so did which feuds are misunderstandings.
- Closing, withdrawing, calling off, moving, deleting and finishing all at once, and then a crash. Two admins removing each other. Visitors, and invitations that are sent again, promoted or disabled.
- Screens left open through a closing, including one that stalls on a bad network. A Finish dialog that had gone out of date. One table edited on two devices, 50 strategies, and random clicking.
- Closing times at a change of the clocks and in the year 9999, bad addresses, and long, marked-up and right-to-left names at 390 and 1,280 pixels.
- A season that was finished by the build before this ticket. It names its champion's strategy.
- 770 closings of the costliest known tables, with up to 5,449 blamed mishearings in a leg. All were saved. A new search found no tables that are much costlier.

### Bugs, worst first
1. **A table that isn't saved is erased when a session ends, though the player never signed out.**
   - Input: Ann opens her copy of Tester, presses "Remove B", and closes the tab without saving. She changes her password on another device. Back on the first, she opens the strategy and signs in. In a scene, it also happens with no change of password, if she edits 29½ days after signing in and returns 20 hours later. Every session ends after 30 days.
   - Right: her three states are there, "Not saved yet", as they are if the session hasn't ended. NOTES.md says that such changes stay "until they're saved or undone or the player signs out".
   - Seen: the four saved states, marked "Saved", and "Your last change may not have been saved before you left. Please check." Her changes can't be got back.
2. **Two Turkish names that differ only in case are both allowed.**
   - Input: Ann renames herself "Işık", and Bo then renames himself "IŞIK". Or "İpek" and "ipek".
   - Right: Bo is refused, as for "Straße" and "STRASSE". NOTES.md says that names are the same if they differ only in case.
   - Seen: both are accepted.
3. **A right-to-left strategy name garbles the count of feuds beside it.**
   - Input: an opponent enters "صقر", and your match with it has 6 feuds. Open the tournament, and look under "You came…".
   - Right: the name, and then "6 feuds".
   - Seen: from left to right, "6", the dot, the name and "feuds". With a Hebrew name that ends in 2, the line starts "6 · 2".
4. **A space before a name, which doesn't show, moves that player up among those who are level.**
   - Input: "Zed" with two spaces before it and "Maximiliane Featherstonehaugh-Cholmondeley" have the same season total and wins.
   - Right: Maximiliane is listed first. NOTES.md lists level players by name, and counts spaces at the ends as no part of one.
   - Seen: Zed is first. Their places are right.

### Known gaps, for the owner to decide
README.md or NOTES.md names each of these. I tried them, and they could hurt someone.
1. **Replays give whole tables away.** NOTES.md accepts that a patient reader may guess one, but it takes no patience. Ten tables of 4 to 8 states played the usual game once. From the replays, a 20-line script run by a member who hadn't entered rebuilt all ten, in under two seconds. Each copy plays exactly as its original does, against anything. So a strategy that's entered again later in a season is no secret from someone who tries.
2. **One stranger can fill a tournament.** one+0@example.com to one+39@example.com, which are usually one mailbox, joined from one machine and took all 40 places in under two seconds. With all 40 disabled, a member was still told "This tournament is full."
3. **Full memory stops more than closing.** With STET_MEMORY=512M and the costliest tables, the ninth closing on time waited for over half a minute, and was then saved. After that a player couldn't save a strategy ("This site has no room to save that") until a restart. README.md warns only that a tournament can't close. Closing by hand was refused at the fifth, with the advice to "ask for less at a time".
4. **A removed admin can come back by an invitation from before senders were recorded.** On 8277c5d, an admin invited another address as an admin. After upgrading and disabling them, the link still let in an admin.
5. **A player can pass as the admin.** "Admin" was accepted with a zero-width space, a soft hyphen or a Cyrillic A. So was a name that shows as nothing, U+3164.
6. **"This feud was coming anyway" is sometimes said of rounds that would have had no feud** with everything heard right. That was 227 of my 16,761 feuds, all between tables that would have feuded later. It changes no score.

Also noticed, and only a matter of looks: at 390 pixels, a strategy called "ForgivingTitForTwoTatsVersion2" pushes a tournament's season points past the edge. A name of 100 letters with no spaces makes a replay's whole screen scroll sideways.

## 2027-01-09, a second look, at c183ef7
I looked where the review above didn't, and found two more bugs. Neither changes a score or gives away a secret. The code hasn't changed since that review, so its bugs and gaps still stand.

**What I tried.**
- README.md's steps for a release, as it is and invitation-only. I couldn't try `stet deploy docker` or a backup, since this copy of Stet lacks the tool for them.
- Which mishearings are blamed, for 3,693 feuds, by playing each leg again with some put right. Those that are blamed were always enough to give the feud's opening.
- 45 random runs of editing, saving, undoing and reloading a table in Chromium, against a model. Two tabs, an old draft over a newer save, reloading twice, signing out while the server is down, and lost replies. Nothing was lost or added twice, though on a slow device a table that isn't saved can take seconds to come back.
- A mail relay that refuses, defers or hangs, with a crash while mail is waiting. Odd addresses and ids, and an ADMIN_EMAIL that's already a member's.
- A season of 800 players, 25 tournaments that close at the same moment, a second server on the same data, and a journal that's cut short.
- Sorting the standings, a season's table and the practice scores. Half-typed times and numbers, dark and high-contrast themes, a German browser, and a keyboard.

### Bugs, worst first
1. **The club can't be made invitation-only in the way that README.md says.** That's its only defense against strangers, and so against gap 2 above.
   - Input: in a fresh clone, set `anyone_may_join` to false in share/joining.stet. Run `stet release --verify --target x86_64-linux-gnu`, or just `stet release`.
   - Right: a release in out/, as there is without that change. README.md says to set it "and release it again".
   - Seen: after several minutes, "src/names.tests:104: No run of this test reached any of its expects", "The release wasn't built" and "release: INCONCLUSIVE". There's no out/.
   - Meanwhile, `stet release --no-tests` builds it. That server refused a stranger, and let in an old member and an invited one.
2. **In a high-contrast theme, a replay's grid shows no moves and no feuds.**
   - Input: open any match with forced colors on, as Windows' contrast themes have them. I used Chromium's emulation of `forced-colors: active`, both light and dark.
   - Right: each round's shares and grabs, and the rounds that each feud covers. SPEC.md promises replays, and the same theme still shows a strategy's diagram and the practice ribbons.
   - Seen: every round is an empty box, apart from the rings on misheard moves. The key has nothing beside "share", "grab" or either kind of feud. The moves can only be read as text, one round at a time.

### Known gaps, for the owner to decide
Each follows from a rule in NOTES.md. I tried them, and they could hurt someone.
1. **Nobody can remove an offensive name.** A player called "Rude words" entered "More rude words" and won. After the admin disabled them, the home page still said "Rude words won with More rude words". No host can see an entry's name before closing, or change either name afterwards, and anyone can join.
2. **An entry can be a table's only copy, and is then easy to lose.** Ann enters a strategy and deletes it from her workshop, and is told that the entry stays. Until closing there's no "Copy to your workshop". Withdraw says "You can enter again until closing", and then that table is gone for good. If the tournament closes with only her entry, its screen no longer shows the table.
3. **Being invited can keep someone out of a club that anyone may join.** Cy was invited, and let the link expire. In a scene eight days later, "Create an account" took her code and then told her to "ask to be invited again", and asking for a password link sent nothing. She has to wait for a host.

Also noticed:
- If someone enters while the host has the tournament open, the host's next "Close it" is refused with "this has changed since you opened it". That's so even when the confirmation was opened afterwards, and gave the right number of entries.
- Pressing Enter on a replay's Play moves the focus off the button, so Enter doesn't pause it. It takes a Tab first.
- For 7 of the 3,693 feuds, hearing all the blamed moves right would have changed no move in the leg. NOTES.md allows that, since it blames the later of two mishearings that would each have been enough.
