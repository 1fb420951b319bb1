# Reviews

## 8 January 2027, of commit 7dfd9ff
I found three bugs, none of them urgent. I found no wrong count, and no way to see a ballot or act for someone else.

### What I tried
All but the clock was on the built server, with the page in Chromium.
- 150 random elections and 202 by-elections, with 280 declines and 9 kills of the server. The counts, withheld seats, vacancies and who could stand all matched a separate count of my own. Ballots raced the close, winners answered at once, and three calls for a by-election came at once.
- Two admins disabling or demoting each other at once, inviting a member again, and a restart after the first admin was demoted.
- Closing times in New York's clock changes, in the past and in the year 9999. Double clicks on a ballot, Back after casting, and switching between counts.
- Names and titles with accents, markup, line breaks and invisible characters.
- A mail relay that was down over a crash, and then refused two addresses. The other members got their mail, once each.
- 1,000 voters, with 40 to 1,000 candidates for each of 10 offices. A clock set back by 169 hours, in a scene.

### Bugs
**1. Ballots that the server accepted can be too many to close or answer for.** It takes a very large election.
- Input: 10 offices of one seat, with 200 members standing for each. 1,000 members each cast a ballot that ranks all 200 for all 10. The officer closes the vote. When that fails, they set a closing time, and the first office's winner then tries to decline, and to accept.
- Right answer: each goes through. Every ballot was accepted, and NOTES.md lets an officer close early and a winner answer for 168 hours.
- What it did: closing got 413, "this needs more than a request's memory limit of 268435456 bytes: nothing was saved, so ask for less at once". The closing time did bring a count, but declining and accepting both got that 413, so the winner can't give up the seat. With 170 candidates, closing and declining worked.

**2. A name that starts with an accented letter is listed after Z.**
- Input: Zoe Young, Émile Roux, Åsa Berg, Óscar Díaz, Łukasz and Fay stand for Trustee.
- Right answer: Émile before Fay, and Óscar and Łukasz before Zoe. NOTES.md has the candidates, the roll and the committee in order of name, and no alphabet puts É after Z.
- What it did: the candidates and the roll read Fay, Zoe Young, Åsa Berg, Émile Roux, Óscar Díaz, Łukasz. So those members are last on every ballot paper. The committee also showed Émile after Zoe.

**3. An election's open page now and then panics as its offices change.** It's rare, and nothing is lost.
- Input: six members have the page open during nominations. An officer adds an office and removes it, over and over, up to 20 ms apart.
- Right answer: each page follows the changes with no error.
- What it did: in 7,766 rounds, a page threw "index out of range" 7 times, and showed "Something went wrong." It then drew the right offices. Adding alone never did it, in over 1,300 tries.

### For the owner to decide
I saw each of these. README.md or NOTES.md names all but the last.
- **Should a recount show where a single vote went?** Of three ballots, two were blank and one ranked Ann, Cy, Bob. Ann and then Cy declined, and the three counts showed that whole ranking. Blank ballots count toward the minimum of three.
- **Should an officer be able to disable a winner who has yet to answer?** One who was disabled after the count couldn't decline, and by the rules keeps the seat.
- **Should an officer be able to disable a candidate just before opening?** She was left off the paper. Members are told why, but can't undo it.
- **Should people who look alike be told apart in more places?** "Ann", and "Аnn" with a Cyrillic А, stood side by side with no numbers. A name that's one blank braille character got onto a roll. Two Sam Lees, one from a by-election, were both Trustees with no numbers.
- **Should there be a limit on an election's size?** With 1,000 candidates for each of ten offices of 20 seats, the fourth decline was refused, so that winner can't give up the seat.
- **Should a result stay final if the clock is set back?** After 169 hours back, two final results read as provisional, and a by-election's winner left the committee's list. That election then seemed to have two by-elections under way.
- **Should someone with an unused invitation be mailed when voting opens?** They're on the roll, but got no mail. NOTES.md says that members are mailed, and excepts only those who are disabled or no longer admitted.

## 8 January 2027, second review, of commit ae6f1fc
I looked where the review above didn't, and found two small bugs, both on the page. I found no wrong count, no lost ballot, and no way to see a ballot or act for someone else through the app.

### What I tried
All but the long mail outages were on the built server, with the page in Chromium.
- A meeting with a roll of 1,201, where a script followed the election as 300 and then 1,000 open pages would. Each voted within 30 seconds, and a close and five declines followed. Every ballot was counted, and every page had each count within 2 seconds.
- Each data file removed, cut short or with a bit flipped, after a crash and after a clean stop. The server kept every ballot or refused to start, unless a crashed server's log was cut partway. Then it started without the later changes, and warned of that. Also two servers on one folder, a folder behind a link, and writes failing across a closing time.
- 56 random elections at every stage, saved by a build of 7217028 and opened by this one. The 32 saved results read the same. I took all that had candidates to a final result, and 38 on through a by-election.
- A half-filled ballot through a restart, an ended session, another member signing in, a sign-out, and a vote from a second screen. Dragging a name while others voted.
- Back after ten kinds of change, going offline, and changes while the officer confirmed the opening. Half-typed closing times, and years of two, five and six digits.
- Withdrawing a used invitation, an officer inviting a pending admin again, an address in other capitals, ADMIN_EMAIL set to a member's, and two voters sending the same request key.
- Mail through a relay, with titles that have control characters or SMTP commands. A relay that was down for 48 and for 80 hours, in a scene.
- Hebrew, Arabic and long names. A name of 40 characters or more can push the ballot past a phone's edge, which I haven't counted as a bug.

I didn't try out/backup, since `stet deploy docker` doesn't run on the machine that I had.

### Bugs
**1. A recount's change is shown backward when both names are written from right to left.**
- Input: שרה כהן (Sarah) and דוד לוי (David) stand for Chair. Three ballots rank Sarah and then David. Sarah wins, and declines.
- Right answer: under "Recount 1", the arrow points from Sarah to David, who now holds the office. With Latin names, it always points from the old holder to the new.
- What it did: from left to right, the line read "Chair:", David in bold, "→", Sarah. So the arrow says that the office passed to the one who declined it. The committee and the figures were right.

**2. Going Back to an election panics every time that an office has been added meanwhile.** Nothing is lost. It may be the same fault as bug 3 above, but it takes no haste or luck.
- Input: during nominations, a member opens the election and clicks "Elections". An officer adds one office. The member presses the browser's Back.
- Right answer: the election, with its new office and no error.
- What it did: in 10 tries of 10, the page threw "index out of range". It drew the right offices, but showed "Something went wrong.", which stayed there. It also did so in 3 tries of 5 when the member stayed on the page, and was offline while the office was added. Removing an office never did it, in 10 tries.

### For the owner to decide
I saw each of these. README.md or NOTES.md names all but the second.
- **Should an officer who is standing be able to decide an election alone?** Olive invited olive+0@ and olive+1@ as "Pat" and "Kim", and opened the vote with a closing time two weeks off. She cast three ballots, closed at once, and won 3 to 0. Ann's ballot was refused. The result's page doesn't say that the vote closed early, or who closed it. Closing early needs no false accounts, only two friends.
- **Should a winner's mail be tried for as long as they can answer?** With the relay down for 80 hours from the count, the winner was never mailed, though it worked for the rest of her week. With no answer, she'd keep a seat that she wasn't told of. After 48 hours down, the mail came.
- **Should ballots be readable in the data folder?** Its log had each ranking as plain ids beside its voter's id, and still had one that had been replaced. So whoever hosts the app, who may be the admin and a candidate, can read them during the vote.
