# Share or Grab

This web app runs a hobby club's tournaments for tiny strategies. Two sides play a repeated game in which each chooses to share or grab, and some moves are misheard. Players build a strategy as a small table of states, practice with it, and enter it in secret. When the tournament closes, every entry meets every other, and replays mark the mishearing behind each feud. A season adds up many tournaments and crowns a champion.

NOTES.md has the club's rules, and AGENTS.md shows a programmer round the code.

## Play a tournament
You need Stet, and Node 22.15 or later. Start the server in this folder. This makes Hal an admin, so he can host, and the page calls him "Admin" until he changes his name.

    ADMIN_EMAIL=hal@example.com ADMIN_PASSWORD=a-long-password stet run

Once it prints `ready 8080`, open http://127.0.0.1:8080. You'll play all three people in turn.

1. **Hal hosts.** Sign in with that address and password, and press "Host a tournament". Give it the title `First Cup`, set "Rounds in each leg" to 10 and "Moves misheard (%)" to 0, and press "Open for entries". Then sign out.
2. **Ann joins.** Press "Create an account", fill in `ann@example.com`, `Ann` and `a-long-password`, and press "Join". The server prints a mail in your terminal, with a code under "Your code to join". Type that in, and press "Join" again.
3. **Ann enters.** Go to "Workshop", and press "Start from Copycat". Press "Enter" beside First Cup, and sign out.
4. **Bo enters.** Do the last two steps again as `bo@example.com` and `Bo`, but press "Start from Hawk".
5. **Hal closes it.** Sign in as Hal, open First Cup, and press "Close and play" and then "Close it".
6. **Read the scores.** Bo is first with 28 points, and Ann is second with 18. In each of the two legs, Hawk takes 5 while Copycat shares, and then both grab for nine rounds at 1 point each.
7. **Watch the replay.** Under "Every match", press 28, and then "Play". Its one feud reads "Rounds 1–10", "Bo grabbed first. This feud was coming anyway."

To see a misunderstanding, host another with some moves misheard, and have both enter Copycat. The server keeps everything in the folder data/.

## What's proved, and what's only tested
`stet prove --thorough` shows that the statements below hold for every input, and `stet test --thorough --scripts` runs the tests.

The proofs are about the server, and say what a request does if it goes through. They trust the store to save and count its rows, and sign-in to say who is calling. They cover the tournaments that this build closes, and not results that an earlier one saved.

### Proved
**Who may change what.** These are also checked at every change.
- Only you change your strategies and your entry, though your entry goes if its tournament is called off.
- Only its host or an admin changes a season or a tournament, apart from its closing on time. Moving a tournament into or out of a season takes someone who runs both, unless it's called off or the season is deleted.
- A tournament takes at most 40 entries, and its game doesn't change while anyone is entered. A season holds at most 20 tournaments, and a tournament is in one season at most.
- From closing or its closing time, a tournament can't be reopened or called off, and neither its entries nor which season it's in can change. That season can't be deleted, or change how many results count. Saved results never change.
- A season only finishes once it holds a tournament, and all that it holds have results. After that it takes no more, and neither it nor its saved table changes.
- Nobody is given a name that another account has, or an invitation that leaves them with over 1,000 on record.

**Entries and invitations.**
- You can only replace or withdraw the entry that your request says you saw. If it says that you weren't warned, the entry is only withdrawn while its strategy is in your workshop with the same table.
- A tournament's screen is told truly whether it's open and whether you may run it, and a season's whether you may run that.
- Disabling or demoting someone removes just the invitations that are on record as theirs, and frees those names. Enabling or promoting them removes none.

**Secrets.**
- Whatever your role, no reply or refusal about strategies, entries, tournaments, seasons, results or your own name tells you what's in anyone else's workshop or entry, apart from what closing publishes. Who has entered is no secret, and how long a reply takes and the time in an id aren't covered.
- No change to any of those copies a secret to where others can see it, except closing. That publishes only the entries' names, the pattern of mishearings, the replays with their blame, figures from those, and when it closed.
- Just two functions can look inside a saved strategy or entry. One does so for its owner, and the other plays the matches.

**Matches and standings.**
- Each pair of entrants plays one match, with the tournament's payoffs and the same pattern of mishearings from both sides. The pattern has the game's number of mishearings, and is drawn without reading anyone else's entry.
- Both players make the moves that their own locked tables give, under their own entries' names. No table can make a match crash.
- A match's score is the sum of the payoffs in its replay, whichever side is listed first. The standings list each entrant once, highest first, with the sum of their scores and the place that it earns.
- A replay lists all of its feuds and nothing else. A blamed mishearing really happened before its feud broke out. If two tables wouldn't have feuded with everything heard right, each of their feuds names one.
- No saved leg has over 200 rounds or 67 feuds, and no feud blames over 200 mishearings.

**A season's table.**
- It has a column for each of its tournaments that has results, in order of closing. It lists everyone who entered one that had two entries or more, once each and under their current name.
- Its points, the results that count, and its totals, wins and places follow from those standings as NOTES.md says.
- The strategy that it shows for a player is their own entry in the last of those that they played.
- Finishing saves just that table. A finished season shows it, and the strategies that it names never change.

### Only tested
- All that the page shows and keeps is only tested, including its warnings, and the refusal of a host's confirmation that has gone out of date.
- So is that a fair request is accepted and doesn't crash, that your new entry is the strategy that you chose, and that closing happens on time. A request that crashes saves nothing.
- So are the lists of tournaments and seasons, the winners and leaders on the home page, the counts of shares and feuds, and the order of level players and of tournaments that close together.
- So is everything else about accounts, such as that their requests give no secret away, which spellings count as one name, whose an invitation is, and that its link ends when it's removed.
- Which mishearings are blamed is compared with a slow model. That each pattern is drawn afresh is tested, and that nobody can predict it rests on the store's random ids.
- That a closing fits is only tested. One test saves a closing at all of the proved sizes, outside any request, and another closes the costliest tables that a search has found.

Two scripts use a real Chromium, and are skipped without one. They check that signing out erases an unsaved table, and that the marks show in a high-contrast theme as Chromium emulates it.

## Put it online
Run `stet release --verify --target x86_64-linux-gnu` and then `stet deploy docker`, which adds a Dockerfile and out/backup. Ship everything in out/, and give it these settings. `stet doc DEPLOY BACKUPS` has the rest.
- HOST=0.0.0.0 serves other machines, and PORT is 8080 by default. HOSTS lists the names that people call it by, such as club.example.com, separated by commas. It refuses any other, apart from an address or a local name.
- STET_BEHIND_PROXY=https says that a proxy in front of it handles TLS. With no proxy, set it to `none`, and passwords and cookies then travel unencrypted.
- DATA is the folder that it saves in, on a disk that lasts. After the first start, set DATA_THERE=1, so that it won't start empty if that disk is missing. Back it up with `out/backup --from FOLDER --to NEW_FOLDER`, and never with cp.
- STET_MEMORY, such as 1G, limits its memory. Give it more when the log warns that half is used.
- ADMIN_EMAIL and ADMIN_PASSWORD add an admin, without whom nobody can host. Admins make hosts under People. Use an address that's yours, since its mail can reset the password. If no admin can sign in, a new address adds another.
- SMTP is the mail relay's HOST:PORT, and SMTP_LOGIN is user:password@HOST if it needs a login. MAIL_FROM is the sender's address, and SITE_URL is where a mail's links lead. Without them nobody can join, unless SMTP=log prints the mail instead.

To make the club invitation-only, set `anyone_may_join` to false in share/joining.stet, and release it again. Hosts and admins then invite people under People, and those who have joined stay.

Back up before an upgrade, since an earlier build may not start on newer data.

## Limits
**Secrets**
- A table doesn't stay secret once it has played. One tournament's replays can be enough for a short program to work out a table that plays just like it.
- Whoever can read the server's disk can read every table.
- Unsaved changes stay in their owner's browser, where its developer tools can show them, so sign out of a shared device.

**Losing work**
- Unsaved changes that nobody opens for six months are erased.
- Replacing an entry, or calling its tournament off, can lose a table's only copy without a warning.

**People**
- Unless the club is invitation-only, anyone with an email address can join, see the members' names and enter. One person with many addresses could take all 40 places, and the host could then only call the tournament off.
- Names that only look alike are allowed, such as "Admin" with an invisible character or a Cyrillic A. Hosts can tell them apart by their addresses. Accounts that shared a name before that was refused may still share it.
- Turkish names such as Işık and IŞIK count as two. A space before a name lists it first among level players.
- Nobody can remove an offensive name from the results.
- Someone whose invitation has expired can't join until it's sent again or withdrawn.
- An invitation from a build that didn't record senders is nobody's, so it outlasts its sender's being disabled or demoted. Under People, delete any that you don't trust, or send them again. Anyone who had over 1,000 out keeps them, but can send no new one.

**Size**
- A player can keep 50 strategies of up to 8 states. A tournament takes 40 entries and 200 rounds in a leg, and a season holds 20 tournaments.
- Every replay stays in memory. The largest tournament keeps about 3.5 MB, or 60 MB if its tables are built to be costly, and a 512 MB server refused the fifth of those.
- Once memory is nearly full, a tournament can't close. If its closing time has come, it waits for more memory, and nobody can call it off. Full memory can also stop players from saving strategies.
- One request may use 256 MiB, and closing the costliest known tables takes about 180 MiB. A closing at all of the proved sizes wouldn't fit, and nothing proves that no tables come closer, or that the machine has the disk, memory or time.

**Replays and screens**
- Where two strategies would have gone on feuding with everything heard right, only mishearings since the previous feud are blamed. So a feud may be said to have been coming anyway, though an older mishearing shaped it.
- A right-to-left strategy name garbles the count of feuds beside it, very long names can overflow a phone's screen, and Enter on Play loses the focus.

## The page's parts
The page uses Stet's look and widgets, and extra/data_table for its tables of records. It leaves out these parts:
- extra/data_table isn't used for the states, which are one form that's saved whole, or for the payoffs, which are a two-by-two figure.
- extra/sortable isn't used for the states, since only the first one's position matters, and a button chooses that.
- extra/zoomable isn't used for diagrams, since eight states fit on a phone.
