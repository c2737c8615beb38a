# Share or Grab

A hobby club's tournaments for tiny strategies. Players build small tables of states for a repeated game of sharing or grabbing, practice against the classics, and enter one in secret. A host sets the payoffs and how often moves are misheard. At closing every entry meets every other, and the replays mark the misunderstanding behind each feud. NOTES.md has the rules, and who may do what.

    ADMIN_EMAIL=you@example.com ADMIN_PASSWORD=a-long-password stet run --watch

That serves it at http://127.0.0.1:8081, and needs Node 22.15 or later. Sign in as the admin to host a tournament, or to make someone a host under People. Anyone can join as a player, with a code that's mailed to them, and `stet run` prints the mail. It also starts with no settings, but then nobody can host. Admins can demote or disable each other.

- share/ is the game, which the server plays in tournaments and the page plays in practice. Start at strategy.stet, play.stet and matches.stet.
- src/ is the server. state.stet has its data, rules.stet what every change has to keep, and access.stet who may do what.
- site/ is the page. Its tests are in src/pages/, since they run it against the real server.

One mishearing can be blamed for several feuds, when the trouble keeps flaring up. That has a limit: where the two would have gone on feuding with everything heard right, only mishearings since the previous feud count. So a feud there may be said not to come from a mishearing, though an older one shaped it.

## What's proved, and what's only tested
`stet prove` shows that these hold for every input, taking the store's word that it saves what it's given:
- Only you change your strategies and your entry, though your entry goes if its tournament is called off.
- No entry is added, changed or removed once its tournament has closed or its closing time has come. Nor is the tournament reopened or called off, and saved results never change.
- Only its host or an admin changes a tournament, apart from its closing on time. Its game doesn't change while anyone is entered.
- In a match, each side makes the moves that its table gives for what it heard, and faces the given pattern from both sides. No table can make playing it crash.
- A match's score is the sum of the payoffs in its replay. It's the same whichever side is listed first, so equal tables draw.
- The round robin plays every pair of the tables that it's given once. Given the totals, a place is one more than the number of higher ones.
- A mishearing that's blamed for a feud really happened in that leg, before the feud broke out.
- If two tables wouldn't have feuded at all with everything heard right, every feud that's found in their match names a mishearing.

The compiler checks that just two functions can look inside a saved strategy or entry. One is proved to do so only for its owner, and the other plays the matches at closing. That no reply gives a table away by some other route is only tested, by playing the same scene with two different tables and comparing what everyone else is sent. Whoever can read the server's disk can read every table.

This is checked at every closing, which saves nothing otherwise: each pair of entrants has one match, on the tournament's payoffs and its one pattern, and each is credited with that match's score.

The rest is only tested. That includes that a fair request is accepted, that closing happens on time and gives each player their own table, adding up the totals, finding feuds and choosing which mishearings to blame, and all of the page. Feuds and blame are compared with a slow model. test/largest.py closes the largest tournament on the built server, and works out its totals again in Python. It also times one whose feuds keep flaring up, since those are the costliest to blame.

    stet prove --thorough
    stet test --thorough --scripts

## The page's parts
It uses Stet's look, icons, avatars, dialogs, toasts, tabs, tooltips and relative times, and extra/data_table for the standings, the grid of matches, the practice scores and a match's sums. These were left out:
- extra/data_table for the table of states, and for the payoffs. The states are fields of one form that's saved whole, where its `grid` edits a cell at a time. The payoffs are a two-by-two figure with headings on both sides, and not rows of records.
- extra/sortable for the states, since their order means nothing apart from which is first, and a button chooses that.
- extra/zoomable for diagrams, since eight states fit on a phone.

## Putting it online
For a hosting service, run `stet release --verify --target x86_64-linux-gnu` and then `stet deploy docker`, which adds a Dockerfile and out/backup. Ship everything in out/, and give it these settings. `stet doc DEPLOY BACKUPS` has the rest.
- HOST=0.0.0.0 serves other machines, and PORT is 8080 by default. HOSTS lists the names that people call it by, separated by commas, such as notes.example.com or a router's nas.lan or nas.fritz.box. The server refuses any other, apart from an address or a local name such as localhost.
- STET_BEHIND_PROXY=https says that a proxy in front of it handles TLS. With no proxy, as on a local network, set it to `none`. Passwords and cookies then travel unencrypted.
- DATA is the folder that it saves in, which has to be on a disk that lasts. After the first start, set DATA_THERE=1, so that it won't start empty if that disk is missing. Back it up with `out/backup --from FOLDER --to NEW_FOLDER`, and never with cp.
- ADMIN_EMAIL and ADMIN_PASSWORD add an admin. Use an address that's yours, since its mail can reset the password. If no admin can sign in, a new address adds another.
- SMTP is the mail relay's HOST:PORT, and SMTP_LOGIN is user:password@HOST if it needs a login. MAIL_FROM is the sender's address, and SITE_URL is where a mail's links lead. Without them nobody can join, unless SMTP=log prints the mail instead.
