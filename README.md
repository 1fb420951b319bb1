# One Person, One Office

A web app for a club's elections. Members stand for as many offices as they like, and voters rank the candidates for each. The offices are settled from the top down, and each winner's votes in the lower races pass to each voter's next choice. If a winner declines, the same ballots are counted again, and one who doesn't answer in 168 hours keeps the seat. The roll of voters is fixed when voting opens, and an election with fewer than three ballots isn't counted. NOTES.md has the rules.

An office can have up to 20 seats, which are filled one at a time from the same ranking. Every ballot counts in full for each, so **the largest group who vote alike can take every seat.** The count isn't proportional.

If a final result leaves seats vacant, an officer can call a by-election for just those, from its page. Once that's final too, its winners are listed on the first election's committee. Nobody who is already on it can stand, and nor can anyone for an office that they declined.

An officer may close the voting before its closing time, and **a result doesn't show whether it was closed early.**

Members are mailed when voting opens, and when a count gives them a seat or takes one away. Someone with an unused invitation is on the roll, but isn't mailed when voting opens. **Mail that can't be delivered is tried for three days,** and then given up, so after a longer outage a winner may never be told, though their 168 hours still run. A code to join is tried for just an hour.

## How large an election can be
Voting opens only on an election that's small enough to finish, and a by-election has the same limit. It may have at most:
- **1,500 people on the roll.**
- **50 offices.**
- **400 candidates, counting each once per office** that they stand for.
- **1,200 candidates, counting each once per seat** that they stand for.

So 40 may stand for each of ten offices of 3 seats, or 60 for one office of 20. Someone who is left off the paper isn't counted. The officer is told what's over the limit, and nominations stay open until it's put right.

An election that an older release opened goes on at any size. If it has about two million ranked names, or 900,000 figures over all its counts, the server still refuses to close it by hand or to take its winners' answers.

## Starting it
You need Stet, and Node 22.15 or later.

    ADMIN_NAME="Your Name" ADMIN_EMAIL=you@example.com ADMIN_PASSWORD=… stet run --watch

Sign in at http://127.0.0.1:8081. An admin can act as the returning officer, or appoint one. Under People, invite members, or admit those who have joined by themselves. `stet run` prints the mail that it would send.

`stet prove` proves the claims, and `stet test` runs the tests, some of which need Chromium. The scripts in test/ and slow/ need Python 3.9 or later. Start reading at src/counting.stet for the count, src/state.stet for what's saved, and site/src/election_screen.stet for the page.

## What's proved, and what isn't
The proofs take Stet's store and sign-in on trust. They stop at what the server sends, so they say nothing of the page. They don't rule out a panic, or a refusal for needing too much memory or time. It's therefore only tested that an election within the size limit finishes. slow/finish_largest.py takes six large ones, five of them at the limit on the roll and on candidates or seats, through every decline on the built server.

**Proved of the count,** for any candidates, numbers of seats, ballots and declines:
- Each seat goes to whoever is ranked highest on the most ballots among those still available, and a tie to whoever is earlier in the tie order. It's vacant only if nobody is available, and no office has more holders than seats.
- Nobody gets two seats, in one office or in several, or a seat in an office that they aren't a candidate for or have declined. No candidate is left out of a seat's count, unless they declined the office or have already won a seat.
- A vote counts as passed on just when its ballot's first choice isn't available.

**Proved of every change that the server can save:**
- Every count and recount that's saved follows the rules above. It uses all of its election's ballots and no others, and allows for every decline so far.
- Only an officer sets up an election or opens its voting. Once voting opens, the roll, the offices, their numbers of seats, the candidates and the tie order never change.
- Voting opens only with a roll of at least three, one of whom is standing, and only within the size limit.
- The ballot paper has the offices in order, each with its number of seats and just those on the roll who stood for it. Its tie order has each candidate once, and nobody else.
- Nobody can change someone else's nomination. Until voting opens, an officer can still remove the office or delete the election.
- Nobody can cast or replace someone else's ballot, or vote if they're off the roll or voting isn't open. No ballot is ever removed.
- Only an officer, or a closing time that an officer set, closes the voting, and it never reopens.
- An election is never counted with fewer than three ballots. One that ends as "Not counted" had fewer, and stays so.
- A result changes only when a winner accepts or declines their own seat, before their time runs out. So silence changes no seat and no count. No answer or earlier count is erased.
- A by-election is called only for a final result that isn't a by-election's, and has just the offices that were then vacant, in order, each with that many seats. Those never change.
- An election never has two by-elections under way.
- A final result keeps its counts, its answers and its time limits, so a by-election changes none of the first election's.
- A by-election elects nobody who holds a seat from the first election or an earlier by-election, and nobody to an office that they declined in one.

The rules on by-elections assume that the server's clock isn't set back. If it is, a final result can read as provisional again, and a check on every save refuses to change one that a by-election has followed.

The proofs don't cover what an older release saved, where an election may have no roll, or a count of fewer than three ballots. A new release tests the old papers and tie orders as it starts, and that nobody holds two seats, but doesn't count old results again.

**Proved of requests:** calling a by-election, standing, withdrawing, opening the vote, voting, closing, accepting and declining each pass the app's own checks just when they're valid, and record what was asked for. The ballot that's saved is the one that was sent. The store then checks each change again, and that it lets every valid one through is only tested.
- A by-election's title, and that nobody is standing in it at first, are only tested.
- Opening saves a roll of just those who are admitted and not disabled, and lists each candidate who is left off, with whether they were disabled.
- Opening is refused if the offices, their numbers of seats or the candidates aren't those that the officer saw.
- Opening is refused for its size just when the election is over the limit. What the refusal says is only tested.
- Changing an office's number of seats leaves the nominations as they are. That a valid change goes through, and a stale one doesn't, is only tested.
- Closing, by hand or by the timer, makes a count just when there are three ballots or more.
- The first count's winners have 168 hours to answer. A recount doesn't change the time of anyone who stays in their seat, and gives 168 hours to anyone who is new to theirs. Someone who gets a seat back has either a new 168 hours or none, and that it's none just when they had already kept it is only tested.
- Before anyone is disabled, put back to waiting or removed, a check refuses that just when they're on an open election's roll. That the check is given the current data and time is only tested.

**Proved of what members are sent:**
- Just those who have been admitted can read an election, its roll, its candidates, its tie order or its results.
- The offices are sent in the order that they're settled. Their numbers of seats, the closing time, the turnout, the roll's names and who was left off are sent as they're saved. An election is called "Not counted" just when it ended so.
- Once voting opens, the races and the tie order are those of the saved paper, by which the ballots are counted. The list of candidates has just those who stood and aren't off the roll.
- Each count has each office's saved winners, in the paper's order. Each seat that's shown has its saved votes, with the most first and the winner at the top. Each candidate who declined the office or won a higher one is listed, with the true reason. How many votes were passed on is shown just when at least three were, for that seat.
- A seat's figures are sent just when none of that office's earlier seats was won with one or two votes. What's sent of an office's count is the same whatever the withheld figures were, and in whatever order those seats were won. That no other reply tells those, nor the mail, is only tested.
- A result's number of ballots is the number that were counted.
- A member is asked to answer just when they hold a seat that they haven't accepted, and still have time. A result is called final just when nobody is left to answer. A seat is shown as accepted only if it was, and otherwise with its time limit, or as kept once that has passed.
- An election is linked to just its own by-elections, and each of those to it. Only an officer is offered another, and just when the call would go through.
- An election's committee is sent the winners of just those of its by-elections that are final, each with their office and their true answer. Their names, their order, and that each is listed once are only tested.

**Proved of secrecy:**
- What's on a saved ballot makes no difference to anyone's reply or refusal when they list the elections, read the turnout or a result, vote, set a closing time, close, accept or decline. Only the counts that closing and declining save depend on it, and members then see those. The proof says nothing of how long a reply takes.
- Only the count, the recount and the checks on every save can open a ballot. No request can look one up by what's on it. Only voting can seal one, so no other request can compare it with a guess.
- The proof's list of requests, in src/specs/secrecy_proof.stet, is kept by hand. A test fails if it misses one from the three files that can open or seal a ballot.

**Checked on every save,** and not proved of every change: a ballot ranks only a race's candidates, once each; an office is never renamed; a result never changes once a by-election follows it; and only an officer sets someone else's name.

**Only tested:** that visitors are refused; that the other requests, and a refusal by one of those checks, don't tell who voted how; that members can't learn each other's addresses, or who has voted; the names that go on a roll; what an officer is shown before opening; that earlier releases' data opens, with one seat to each office; that the roll and the paper, and so an office's holders, are in order of name, whatever its accents; candidates' names and statements, and that namesakes are told apart; that offices' titles differ; moving an office; that the closing time that's saved is the one that was typed; that the tie order varies; that a committee never has more holders than seats, over all its by-elections; what a member is told about why they can't stand; that the closing timer fires; roles and accounts; the mail; and all that the page shows. The tests include generated elections beside a count by hand, generated by-elections beside a clerk's list, people acting at once, stale screens, replies that arrive apart, names that are written from right to left, lost replies, crashes and restarts. The leak tests find no arguments for a few writes, which `stet test` names. Of those, only declining can open a ballot, so the scenes call it themselves.

**A small count can still give choices away.** If three ballots all agree, the count shows each of them, and two voters who compare notes can work out the third's. A recount that moves one vote shows that ballot's next choice, however many there are. So does a vote that moves to the next seat from one that was won with three or more. And who won the withheld seats can show whom a lone voter ranked.

**Not promised:** ballots are hidden, but not anonymous, since whoever can read the server's data folder can tie one to its voter, and its log says which account voted when. Officers are trusted with the roll until voting opens, so one could first admit a person twice or disable a member. Admins can demote each other, and disable each other unless they're on an open election's roll.

## Stet's parts
The page uses the starter's look, data_table, sortable, dialog, toasts, tabs, menus, avatar and icons. The counts are drawn by hand and not with data_table, since each is a bar chart whose order is the result, and mustn't be sorted or filtered. A roll is a plain list, since it has only names, and so are a by-election's offices, which can't be moved. An office's seats fold with the browser's own `<details>`, since twenty tabs wouldn't fit a phone.

## Putting it online
Stet's pages are experimental.

Take a backup before you upgrade from a release that had no by-elections, since it can't read what this one saves.

Give the server 1 GB of memory if an election may come near the size limit. After 400 declines, its result can be 60 MB for each member who reads it.

For a hosting service, run `stet release --verify --target x86_64-linux-gnu` and then `stet deploy docker`, which adds a Dockerfile and out/backup. Ship everything in out/, and give it these settings. `stet doc DEPLOY BACKUPS` has the rest.
- HOST=0.0.0.0 serves other machines, and PORT is 8080 by default. HOSTS lists the names that people call it by, separated by commas, such as notes.example.com or a router's nas.lan or nas.fritz.box. The server refuses any other, apart from an address or a local name such as localhost.
- STET_BEHIND_PROXY=https says that a proxy in front of it handles TLS. With no proxy, as on a local network, set it to `none`. Passwords and cookies then travel unencrypted.
- DATA is the folder that it saves in, which has to be on a disk that lasts. After the first start, set DATA_THERE=1, so that it won't start empty if that disk is missing. Back it up with `out/backup --from FOLDER --to NEW_FOLDER`, and never with cp.
- ADMIN_EMAIL and ADMIN_PASSWORD add an admin, and ADMIN_NAME is the name that they'd stand under. Use an address that's yours, since its mail can reset the password. If no admin can sign in, a new address adds another.
- SMTP is the mail relay's HOST:PORT, and SMTP_LOGIN is user:password@HOST if it needs a login. MAIL_FROM is the sender's address, and SITE_URL is where a mail's links lead.
