# One Person, One Office

This web app elects a club's whole committee with one ballot. A returning officer lists the offices in order of seniority, members stand for as many as they like, and voters rank the candidates for each. The offices are settled from the top down, and each winner's votes in the lower races pass to each voter's next choice, so nobody holds two. If a winner declines, the same ballots are counted again, with no second meeting.

A winner who doesn't answer in 168 hours keeps the seat. If a final result leaves seats vacant, an officer can call a by-election for them from its page.

## Run an election
You need Stet, and Node 22.15 or later. This example takes four people through an election in one browser. To change from one to another, press **Sign out**, sign in again, and open **Committee**.

1. Start the server from this folder. It saves in data/, and the example assumes that there's no such folder yet.

       ADMIN_NAME=Ada ADMIN_EMAIL=ada@example.com ADMIN_PASSWORD=a-long-password stet run

2. Once it says that it's listening, open http://127.0.0.1:8080 and sign in with that address and password. Ada is the admin, so she can act as the returning officer.
3. Press **New election**, give it the title Committee, and press **Create election**. Press **President**, then **Secretary**, and then **Done**.
4. Under **People**, press **Invite someone**, and invite Ann at ann@example.com. Do the same for Bo and Cy. No mail relay is set, so the server prints each mail among the lines of its log, like this:

       mail: not sent, to "ann@example.com": "You're invited"
       mail:   "http://127.0.0.1:8080/reset#…"

5. Open Ann's link, set a password, and press **Sign in with it**. Sign in as Ann, open **Committee**, and press **Stand** for both offices. Do the same for Bo. Have Cy follow the third link, and stand just for Secretary.
6. As Ada, press **Open voting**, and then **Publish the ballot**. That fixes the candidates and the roll of four voters, and draws the order that settles ties.
7. As each of the four, press **Fill in my ballot**, pick the names in this order, and press **Cast my ballot**.

   | Voter | President | Secretary |
   |-|-|-|
   | Ada, Ann and Cy | Ann, Bo | Ann, Cy |
   | Bo | Bo | Bo |

8. As Ada, press **Close voting**, and then **Count the ballots**. Ann is President, so she leaves the race for Secretary, and her three votes there pass to Cy.

   | Office | Elected | Others |
   |-|-|-|
   | President | Ann has 3 votes. | Bo has 1 vote. |
   | Secretary | Cy has 3 votes, which includes 3 passed on. | Bo has 1 vote. |

9. As Ann, press **Decline**, and then **Decline and recount**. Her votes for President pass to Bo. She goes back into the race for Secretary, and takes that seat from Cy. The page shows this as **Recount 1**, beside the first count.

   | Office | Elected | Others |
   |-|-|-|
   | President | Bo has 4 votes, which includes 3 passed on. | Ann declined. |
   | Secretary | Ann has 3 votes. | Cy has 0 votes, and 1 ballot ranked nobody who was available. |

10. As Ann and then as Bo, press **Accept**, and then **Take the seat**. The result is now final.

People can also create their own accounts, and then wait for an officer to admit them. An admin can appoint other officers under **People**. NOTES.md has the rest of the rules.

## What a club should know
- **The largest group who vote alike can take every seat.** An office can have up to 20 seats, which are filled one at a time from the same ranking. Every ballot counts in full for each, so the count isn't proportional.
- **A small count can give choices away.** An election with fewer than three ballots isn't counted. But if three all agree, the count shows each of them, and two voters who compare notes can work out the third's. A recount that moves one vote shows that ballot's next choice, however many there are. So does a vote that moves to the next seat from one that was won with three or more. Figures are withheld after a seat that's won with fewer, but who won those later seats can still show whom a lone voter ranked.
- **Ballots are hidden, but they aren't anonymous.** Whoever can read the server's data folder can tie one to its voter, and its log says which account voted when.
- **Officers are trusted with the roll until voting opens,** even if they're standing. One could first admit a person twice, or disable a member. Members see the roll and who was left off, but can't undo either. Admins can demote each other, and can disable each other unless they're on an open election's roll.
- **A result doesn't show whether it was closed early,** though an officer may close the voting before its closing time.
- **Mail that can't be delivered is tried for three days,** and then given up. After a longer outage a winner may never be told, though their 168 hours still run. A code to join is tried for just an hour. Someone with an unused invitation is on the roll, but isn't mailed when voting opens.

## How large an election can be
Voting opens only on an election that's small enough to finish, and a by-election has the same limit. It may have at most:
- **1,500 people on the roll.**
- **50 offices.**
- **400 candidates, counting each once per office** that they stand for.
- **1,200 candidates, counting each once per seat** that they stand for.

So 40 may stand for each of ten offices of 3 seats, or 60 for one office of 20. Someone who is left off the paper isn't counted. The officer is told what's over the limit, and nominations stay open until it's put right.

An election that an older release opened goes on at any size. If it has about two million ranked names, or 900,000 figures over all its counts, the server still refuses to close it by hand or to take its winners' answers.

## What is proved
`stet prove` shows that the following hold for every input. The proofs take Stet's store and sign-in on trust, and stop at what the server sends. They don't rule out a panic, or a refusal for needing too much memory or time. Nor do they cover what an older release saved, where an election may have no roll, or a count of fewer than three ballots.

### The count
- Each seat goes to whoever is ranked highest on the most ballots among those still available, and a tie goes by the tie order. A seat is vacant only if nobody is available.
- No count gives anyone two seats, or an office that they aren't a candidate for or have declined. No count gives an office more holders than seats.
- Every count that's saved follows those rules. It uses all of its election's ballots and no others, and allows for every decline so far.
- Closing makes a count just when there are three ballots or more. Otherwise the election ends as "Not counted", and stays so.

### Changes to an election
- Only an officer sets one up or opens its voting, and nobody can change someone else's nomination. Until voting opens, an officer can still remove the office or delete the election.
- Voting opens only on the offices and candidates that the officer saw, within the size limit, and with a roll of at least three, one of whom is standing.
- The roll has just those who were admitted and not disabled as voting opened. The ballot paper has just those on it who stood, and its tie order has each of them once. None of that changes afterward.
- A ballot is saved as it was sent, only for its own voter, only if they're on the roll, and only while voting is open. It's never removed.
- Before anyone is disabled, put back to waiting or removed, a check refuses that just when they're on an open election's roll.
- Only an officer, or a closing time that an officer set, closes the voting. It never reopens.
- A result changes only when a winner accepts or declines their own seat in time, and no answer or earlier count is erased. The first count's winners have 168 hours. A recount leaves the time of anyone who stays in their seat, and gives 168 hours to anyone who wins theirs for the first time.
- The app's own checks refuse no valid request to stand, withdraw, open the vote, vote, close, accept, decline or call a by-election.

### By-elections
These assume that the server's clock isn't set back.
- One is called only for a final result, and is for just the seats that are vacant. An election never has two under way.
- It changes none of the first election's counts, answers or time limits.
- It elects nobody who already has a seat on the committee, and nobody to an office that they declined.

### What members are sent
- Of those who are signed in, just the admitted can read an election.
- The offices, the ballot paper, the tie order, the roll, the turnout and the closing time are sent as they're saved.
- Each count is sent with its saved winners, and with the true reason for each candidate who left a race. Each figure that's sent is the saved one. How many votes were passed on is sent just when at least three were, for that seat.
- A seat's figures are sent just when none of that office's earlier seats was won with one or two votes. What's sent of the count doesn't depend on the withheld figures, or on the order in which those seats were won.
- Each winner's answer is sent truly, and a member is asked for theirs just when they can still give it. A result is called final just when nobody is left to answer.
- An election is linked to just its own by-elections, and is sent the winners of just those that are final.

### Secrecy
- Only the count, the recount and the checks on every save can open a ballot. No request can look one up by what's on it, and only voting can seal one.
- What's on a saved ballot makes no difference to anyone's reply or refusal when they list the elections, read the turnout or a result, vote, set a closing time, close, accept or decline. It affects only the counts that closing and declining save, which members then see. This says nothing of how long a reply takes.

## What is checked on every save
The store refuses a change that breaks one of these rules, but they aren't proved of every change. A ballot ranks only a race's candidates, once each. An office is never renamed. Only an officer sets someone else's name. A result never changes once a by-election follows it, even if a clock that was set back makes it read as provisional again.

As it starts, a new release also checks the saved papers and tie orders, and that no count gives anyone two seats. It doesn't count old results again.

## What is only tested
Anything that isn't listed above is at most tested. These are the main things.
- **The page and the mail.** Tests check what the page shows, what the mail and the refusals say, and what an officer is sent before opening the vote.
- **Accounts.** Tests check the roles, that visitors are refused, and that members can't learn each other's addresses. They also check that the refusal to shut out a voter is given the current data and time.
- **Names and order.** Tests check the candidates' names and statements, the names that go on a roll, and that namesakes are told apart. They also check that lists are in order of name, and that the tie order varies.
- **Setting up.** Tests check that offices' titles differ, that moving an office or changing its seats works, and that a stale change is refused.
- **Time.** Tests check that the closing time that's saved is the one that was typed, and that its timer fires. They also check that someone who gets a seat back has a new 168 hours unless they had already kept it.
- **Valid requests.** The store checks each change again, and only tests show that it lets every valid one through.
- **By-elections.** Tests check a new one's title, and that nobody is standing in it at first. They also check that the whole committee lists each winner once, and never has more holders than seats.
- **The rest of secrecy.** Tests check that no other request, and no refusal by the store, tells who has voted or how. They also check that no other reply, nor the mail, tells the withheld figures. These tests find no arguments for a few writes, which `stet test` names. Of those, only declining can open a ballot, so the scenes call it themselves. The proof's list of requests is kept by hand, and a test fails if it misses one from a file that can open or seal a ballot.
- **Size.** slow/finish_largest.py tests that an election within the limit finishes. It takes six large ones through every decline on the built server.
- **Older data.** Tests open what three older releases saved.

The tests include generated elections beside a count by hand, people acting at once, stale screens, lost replies, crashes and restarts. `stet test` runs them, and some need Chromium. The scripts in test/ and slow/ need Python 3.9 or later. AGENTS.md says where things are in the code.

## Stet's parts
The page uses the starter's look, data_table, sortable, dialog, toasts, tabs, menus, avatar and icons. The counts are drawn by hand and not with data_table, since each is a bar chart whose order is the result, and mustn't be sorted or filtered. A roll is a plain list, since it has only names, and so are a by-election's offices, which can't be moved. An office's seats fold with the browser's own `<details>`, since twenty tabs wouldn't fit a phone.

## Putting it online
Stet's pages are experimental.

Take a backup before you upgrade from a release that had no by-elections, since it can't read what this one saves.

Give the server 1 GB of memory if an election may come near the size limit. After 400 declines, its result can be 60 MB for each member who reads it.

For a hosting service, run `stet release --verify --target x86_64-linux-gnu` and then `stet deploy docker`, which adds a Dockerfile and out/backup. Ship everything in out/, and give it these settings. `stet doc DEPLOY BACKUPS` has the rest.
- HOST=0.0.0.0 serves other machines, and PORT is 8080 by default. HOSTS lists the names that people call it by, separated by commas, such as notes.example.com or a router's nas.lan or nas.fritz.box. The server refuses any other, apart from an address or a local name such as localhost.
- STET_BEHIND_PROXY=https says that a proxy in front of it handles TLS. With no proxy, as on a local network, set it to `none`. Passwords and cookies then travel unencrypted.
- DATA is the folder that it saves in, which has to be on a disk that lasts. After the first start, set DATA_THERE=1, so that it won't start empty if that disk is missing. Back it up with `out/backup --from FOLDER --to NEW_FOLDER`, and never with cp.
- ADMIN_EMAIL and ADMIN_PASSWORD add an admin, and ADMIN_NAME is the name that they'd stand under. Use an address that's yours, since its mail can reset the password. If no admin can sign in, a new address adds another.
- SMTP is the mail relay's HOST:PORT, and SMTP_LOGIN is user:password@HOST if it needs a login. MAIL_FROM is the sender's address, and SITE_URL is where a mail's links lead.
