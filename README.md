# Share or Grab

A hobby club's tournaments for tiny strategies. Players build small tables of states for a repeated game of sharing or grabbing, practice against the classics, and enter one in secret. A host sets the payoffs and how often moves are misheard. At closing every entry meets every other, and the replays mark the misunderstanding behind each feud. A season adds up many tournaments into one table, shows what each player is playing, and crowns a champion. NOTES.md has the rules, and who may do what.

    ADMIN_EMAIL=you@example.com ADMIN_PASSWORD=a-long-password stet run --watch

That serves it at http://127.0.0.1:8081, and needs Node 22.15 or later. Sign in as the admin to host a tournament, or to make someone a host under People. Anyone can join as a player, with a code that's mailed to them, and `stet run` prints the mail. It also starts with no settings, but then nobody can host. Admins can demote or disable each other.

- share/ is the game, which the server plays in tournaments and the page plays in practice. Start at strategy.stet, play.stet and matches.stet.
- src/ is the server. state.stet has its data, rules.stet and season_rules.stet what every change has to keep, and access.stet who may do what. tally.stet adds up a season.
- site/ is the page. Its tests are in src/pages/, since they run it against the real server.

One mishearing can be blamed for several feuds, when the trouble keeps flaring up. That has a limit: where the two would have gone on feuding with everything heard right, only mishearings since the previous feud count. So a feud there may be said to have been coming anyway, though an older mishearing shaped it.

No two accounts can come to have the same name, but that has a limit too: names that only look alike are allowed. "Admin" with an invisible character after it, or with a Cyrillic A, counts as another name, and reads the same in the standings. Hosts can tell them apart by their addresses, under People.

## What's proved, and what's only tested
`stet prove` shows that what's listed here holds for every input. The proofs are about the server, so all that the page shows and keeps is only tested. They trust the store to save what it's given, and sign-in to say who is calling. They say what a request does if it goes through. That a fair one is accepted, and doesn't crash, is only tested. A request that crashes saves nothing. What they say of how a tournament was played covers those that this build closes, and not results that an earlier one saved.

**Who may change what.** These are proved of every route and job, and checked again at each change.
- Only you change your strategies and your entry, though your entry goes if its tournament is called off.
- No entry is added, changed or removed once its tournament has closed or its closing time has come. Nor is the tournament reopened or called off, and saved results never change.
- Only its host or an admin changes a tournament, apart from its closing on time. Its game doesn't change while anyone is entered, and it takes no more than 40 entries.
- Nobody is given a name that another account has. Which spellings count as one name is only tested, and accounts that already shared one may still.
- Nobody gains an invitation that leaves them with over 1,000 on record.
- Only its host or an admin changes a season. A season holds no more than 20 tournaments, and a tournament is in one season at most.
- Only someone who runs both a tournament and a season can put the one in the other, or take it out. It also comes out if it's called off, or the season is deleted.
- Once a tournament has closed or its closing time has come, it isn't put in a season, moved or taken out. Its season can't be deleted, or change how many results count.
- A season is only finished once it holds a tournament, and all that it holds have results. After that it takes no more tournaments, and neither it nor its saved table ever changes.

Three more are proved, and not checked again.
- You can't replace or withdraw an entry other than the one that your request says you saw. It's only tested that your new entry is the strategy that you chose.
- If your request says that you weren't warned, your entry is only withdrawn while the strategy that you entered is still in your workshop, with the same table. That the page warns you, and says truly whether it did, is only tested.
- The server tells a tournament's screen truly whether it's open, and whether you may run it. It tells a season's screen truly whether you may run that. The lists of tournaments and seasons are only tested, including those that a host chooses from.

It's only tested that closing, calling off, finishing and deleting a season are refused once their confirmation has gone out of date.

**Accounts and invitations.**
- Disabling or demoting someone removes every invitation that's on record as theirs, and frees the names that those held. It leaves other invitations and names alone, and so does enabling or promoting them. The compiler checks that no other code disables anyone or sets a role, apart from inviting.

It's only tested, against a model, that an invitation is on record under its last sender until it's accepted, and that its link stops working when it's removed. So is everything else about accounts. test/largest.py ends 1,000 invitations at once.

**Secrets.** src/privacy.stet and src/private_changes.stet have these proofs.
- Whatever your role, the server tells you nothing of what's in anyone else's workshop or entry, not even its name, apart from what closing publishes. That covers every reply and refusal about strategies, entries, tournaments, seasons and results. Who has entered is no secret.
- No change to a strategy, an entry, a tournament or a season copies a secret to where others can see it, except closing.
- Closing publishes only each entry's name, the pattern of mishearings, the replays with their blame, figures that come from the replays, and when it closed.
- Just two functions can look inside a saved strategy or entry, which the compiler checks. One does so only for its owner, and the other plays the matches.

**That doesn't keep a table secret once it has played.** Replays show every move that it made and heard. One ordinary tournament's can be enough for a short program to work out a table that plays just like it.

The proofs don't cover how long a reply takes, or that an id shows when it was made, and they trust the store to count its rows. Of the requests about accounts, they cover just reading and changing your name. Every route is also tested, by playing a scene with two different tables and comparing what everyone else is sent. A test fails if an export is added without being listed as proved or only tested. Whoever can read the server's disk can read every table. A table that isn't saved yet stays in its owner's browser until they sign out, even if their session ends or someone else signs in. The page shows it to nobody else, but the browser's developer tools would, so sign out of a shared device.

**Closing and the standings.**
- Whichever route or job closes a tournament, each pair of its entrants plays one match. Every match has the tournament's payoffs, and the same pattern of mishearings from both sides. The pattern has exactly the game's number of mishearings. This is also checked at each closing.
- The pattern comes from the game and a seed alone, and the seed is chosen by code that can't read anyone else's entry. That nobody can predict it isn't proved, and rests on the store's random ids.
- In each match, both players make the moves that their own locked tables give for what they heard, under their own entries' names.
- A match's score is the sum of the payoffs in its replay. It's the same whichever side is listed first, so equal tables draw. No table can make playing it crash.
- The standings list each entrant once, highest total first. A total is the sum of that player's scores in the saved matches, which are the ones that the replays show. A place is one more than the number of higher totals.

It's only tested that closing happens on time, that the pattern is drawn afresh, and that the counts of shares and feuds in the standings and the winners on the home page are right.

**A season's table.**
- It has one column for each of that season's tournaments that has results, and no others. They're in order of their saved closing times.
- It lists everyone who entered one of those that had two entries or more, once each and under their current name, and nobody else.
- Each result is 1 point, plus 2 for each lower total and 1 for each other equal one, going by the totals that the tournament's standings show. So a higher total always earns more.
- As many of a player's results count as the season allows, and their total is the sum of those. None is struck out in favor of a lower one, or of an equal one in a later column.
- Their wins are all of their first places. Their place is one more than the number who have a higher total, or the same total and more wins, and the best place is listed first.
- Finishing saves just that table, and a finished season shows the one that was saved.
- The strategy that's shown for a player is their own entry in the last column that they entered, passing over any with fewer than two entries. It has the name that it was entered under.
- Once a season has finished, the strategies that it names never change.

It's only tested that level players are listed by name, which of two tournaments that close at the same moment comes first, that the leaders, champions, strategies and places on the home page are right, and that it leaves out a season that finished with no champion. The table's figures are also compared with a slow model, and test/largest.py works them and the strategies out again in Python for a season of 20 full tournaments.

**Feuds.**
- A replay lists every feud in each leg and nothing else, each once and from its first round to its last.
- A mishearing that's blamed for a feud really happened in that leg, before the feud broke out.
- If two tables wouldn't have feuded at all with everything heard right, every feud between them names a mishearing.

Which mishearings are blamed, and whether any are in other matches, is only tested, against a slow model.

**The size of a closing.** It's proved that no saved leg has over 200 rounds or 67 feuds, and that no feud blames over 200 mishearings. That this fits in one change is tested: src/capacity.tests saves 780 matches that are at all of those limits, and reads one back after a restart. They take about 107 MiB, and one change may write 128 MiB. That test makes no request, and a closing at those limits wouldn't fit in the 256 MiB of memory that a request may use. The costliest tables that a search has found take up to about 180 MiB, and nothing proves that none take more, or that the machine has the disk, memory or time. test/largest.py closes the largest tournament on the built server, and works out its totals again in Python. It also closes one of those costliest tables, and one whose feuds keep flaring up. Scenes show what happens when a closing on time is refused, or meets a full disk or a crash.

**In a real browser.** test/sign_out.py looks for an unsaved table in all that Chromium has stored after a sign-out. test/high_contrast.py compares pictures of each mark with forced colors on, as Chromium emulates them. Both are skipped if Chromium isn't installed.

    stet prove --thorough
    stet test --thorough --scripts
    slow/invitation_only.py

The last of those releases a copy with joining turned off, and tries that server. It takes several minutes.

## The page's parts
It uses Stet's look, icons, avatars, dialogs, toasts, tabs, tooltips and relative times, and extra/data_table for the standings, a season's table, the grid of matches, the practice scores and a match's sums. These were left out:
- extra/data_table for the table of states, and for the payoffs. The states are fields of one form that's saved whole, where its `grid` edits a cell at a time. The payoffs are a two-by-two figure with headings on both sides, and not rows of records.
- extra/sortable for the states, since their order means nothing apart from which is first, and a button chooses that.
- extra/zoomable for diagrams, since eight states fit on a phone.

## Putting it online
For a hosting service, run `stet release --verify --target x86_64-linux-gnu` and then `stet deploy docker`, which adds a Dockerfile and out/backup. Ship everything in out/, and give it these settings. `stet doc DEPLOY BACKUPS` has the rest.
- HOST=0.0.0.0 serves other machines, and PORT is 8080 by default. HOSTS lists the names that people call it by, separated by commas, such as notes.example.com or a router's nas.lan or nas.fritz.box. The server refuses any other, apart from an address or a local name such as localhost.
- STET_BEHIND_PROXY=https says that a proxy in front of it handles TLS. With no proxy, as on a local network, set it to `none`. Passwords and cookies then travel unencrypted.
- DATA is the folder that it saves in, which has to be on a disk that lasts. After the first start, set DATA_THERE=1, so that it won't start empty if that disk is missing. Back it up with `out/backup --from FOLDER --to NEW_FOLDER`, and never with cp.
- STET_MEMORY, such as 1G, limits its memory, which is otherwise the container's or the machine's. Every replay stays in memory, and a tournament can't close once that's nearly full. Give it more when the log warns that half is used. A tournament of the largest size keeps about 3.5 MB, or 60 MB if its 40 tables are built to be costly, and a 512 MB server refused the fifth of those. If that happens at a closing time, the tournament waits until the server is given more memory, and nobody can call it off.
- ADMIN_EMAIL and ADMIN_PASSWORD add an admin. Use an address that's yours, since its mail can reset the password. If no admin can sign in, a new address adds another.
- SMTP is the mail relay's HOST:PORT, and SMTP_LOGIN is user:password@HOST if it needs a login. MAIL_FROM is the sender's address, and SITE_URL is where a mail's links lead. Without them nobody can join, unless SMTP=log prints the mail instead.

**Strangers can join.** Anyone who can reach the site and has an email address can join, see the members' names and enter. One person with many addresses could take all 40 places. Nobody can remove another's entry, even by disabling them, so the host could only call the tournament off. To make the club invitation-only, set `anyone_may_join` to false in share/joining.stet, and release it again. Hosts and admins then invite everyone under People, and those who have already joined stay.

**If you're upgrading,** invitations that were sent before senders were recorded have no known sender. People doesn't count them as anyone's, and they're left alone when anyone is disabled or demoted. Look through those under People, and delete any that you don't trust, or send them again to make them yours. Back up first, since an earlier build won't start on the data as it is while a new invitation is out, or while there's a season. Tournaments that had already closed are in no season. Seasons that had already finished show their strategies with nothing to convert. Anyone who had over 1,000 invitations out keeps them, but can send no new one until they have fewer.
