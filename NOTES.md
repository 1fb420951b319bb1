# Notes

## Open questions
None.

## Rules that always hold
Who may see and do what:
- A visitor, or a newcomer who hasn't been admitted, sees nothing of any election and can't take part.
- A member sees every election, its candidates, its tie order and its counts. They see its roll's names, but no addresses, nor who has voted. They may stand, and may vote if they're on the roll.
- An election's page catches up with whatever has changed, with no error, whether the member stayed on it, was offline or pressed Back.
- Only a returning officer sets up an election, opens its voting, decides when that closes, and admits members. An admin is an officer who also gives out roles. Both are members too.

The election:
- Nobody is put up for an office, or withdrawn from one that's still listed, by someone else. A nomination stays on record even if its member is left off the paper.
- The offices, their order, their numbers of seats, the candidates and the tie order are published before the first ballot, and never change afterward.
- An election whose voting opens can always be closed, its result read, and each winner's answer taken, however full its ballots are and however many decline. So voting doesn't open on one that's over README.md's size limit, even a by-election.
- Voters are shown the paper that their ballots are counted by. It has just those who stood and are on the roll, and its tie order has each of them once, and nobody else.
- An election's roll is everyone who is admitted and not disabled when its voting opens, even with an unused invitation. It never changes. Everyone on it can vote until the close, and nobody else can.
- While voting is open, nobody, even an admin, can disable someone on its roll, put them back to waiting or withdraw their invitation.
- A member has one ballot in an election. Only they can cast or replace it, and only while voting is open.
- A member stands once for an office, and a ballot has one ranking for it, however many seats it has. That ranks only people who are standing for it, and each of them at most once.
- Nobody is ever shown a ballot that has been cast: not an officer, not an admin, and not its voter. No refusal depends on one either.
- No count is shown until voting has closed, and voting never reopens.
- Once a seat is won with just one or two votes, that office's later seats show no figures in that count, and their winners are listed in order of name. Those figures, and the order in which those seats were won, reach nobody: not an officer, not an admin, and not by the order in which mail is sent.
- No other figures are withheld, even if just one or two ballots move between seats that are won with more.
- Each count is judged by itself, so a recount may show figures for seats that an earlier count withheld.

The count:
- Offices are settled from the most senior down, and an office's seats one at a time. Each seat goes to the candidate who is ranked highest on the most ballots, among those who haven't won a seat, here or higher, or declined this office. Every ballot counts in full for each seat.
- An election is counted only if it closes with at least three ballots, blank ones included. With fewer, it ends as "Not counted", and nobody is elected. Counts that were made before this rule stand.
- Each count is of all the election's ballots, and no others.
- A tie goes to whoever is earlier in the tie order.
- An office never has more holders than the seats that were published, and a seat is vacant only if nobody is available for it. So someone can win with no votes: if no ballot ranks any available candidate, the tie order decides.
- Nobody holds two seats, in one office or in several, or any seat of an office that they didn't stand for or have declined.
- An office's seats are equal. A winner accepts, declines or keeps the office, so in these notes someone's "seat" is the same whichever of the office's seats a count gives them.
- Only a winner can accept or decline their seat, and an answer is never taken back.
- Declining gives up all of that one office's seats for good. The member goes back into the others that they stood for, and can decline any that they then win.
- A winner has 168 hours to answer, from the count that gave them the seat. A recount that leaves them in it doesn't restart that. From the moment it runs out, they're treated as having accepted, even if they're disabled.
- Silence never costs anyone a seat, and never changes a count.
- Each decline brings a recount from the same ballots. Nothing else changes a result, and the earlier counts stay on show.
- A recount may move or unseat someone who didn't decline, even if they had accepted or kept their seat, and even the decliner's colleague.

By-elections:
- Only an officer calls one, and only for a final result that has a vacant seat and isn't itself a by-election's.
- A by-election is for just the seats that were vacant when it was called. Its offices are in the first election's order, and can't be added to, removed or moved, nor their seats changed.
- An election never has two under way. One is under way until it's final, "Not counted" or deleted.
- A by-election changes none of the first election's counts, answers or time limits.
- An election and its by-elections fill one committee, on which nobody holds two seats, or an office that they've declined.
- Someone who is already on the committee can't stand in its by-election, even by giving up their seat. They can still vote.
- Nobody can stand in a by-election for an office that they declined, in the first election or an earlier by-election. They may stand for the others, and can still vote.
- The first election's committee lists a by-election's winners once its result is final, and not before.

## Other rules
- One server is one club. Any officer may run any of its elections, and may stand and vote in it.
- An election can be edited or deleted only until voting opens. Voting can't open with fewer than three on the roll, or with none of them standing.
- The size limit is only applied as voting opens, so it stops nobody from standing, and no election that was already open. The officer's page says what's over it, and so does the refusal, which changes nothing.
- An office has a whole number of seats from 1 to 20, and 1 by default. Changing that keeps its nominations. Changing it, or opening the vote, is refused if it has changed since the officer saw it.
- Members see any number of seats above 1 where they stand, vote and read the result.
- An election may be retitled after people have stood, and its candidates aren't told.
- An officer may shape the roll until voting opens, even if they're standing, as by disabling a member or inviting more addresses. Members see the roll and who was left off, but can't undo either.
- Someone whose invitation has expired is on the roll, and needs an officer to send it again before they can vote.
- Before opening the vote, an officer sees who will be left off the paper, and is refused if that has since changed. Members see it afterward, with the reason. Someone who is both disabled and waiting is shown as disabled.
- Two offices in an election can't share a title, even with other capitals, extra spaces or invisible characters. An office can't be renamed, and removing one ends the nominations for it.
- Moving an office is refused if another officer has just changed the list.
- Titles have up to 80 characters, and notes and statements up to 500.
- Candidates are listed by name, and those whose names have the same letters are numbered, as in "Sam Lee (2)". Capitals, spaces, digits, punctuation and invisible characters don't make a name different. A circle has the initials, and the color, of the name without its number.
- Order of name disregards capitals and accents, by one rule for all languages, so Å goes with A, and Ł with L. Accents still make names different for numbering. An older release's ballot paper and roll keep their order.
- A name or a title that's written from right to left reads in its own direction, and never moves what's around it, on the page or in mail. Sentences and lists still run from left to right.
- The officer who admits someone checks that their name is their own. The app doesn't notice one that's invisible, is that of a member who isn't standing, or imitates another with a different alphabet or direction of writing.
- The tie order is drawn by lot when voting opens, and serves for all of that election's offices.
- Someone who is admitted or enabled while voting is open can read the election, and is told why they can't vote.
- A refusal to shut out someone on a roll names each open election that they can vote in. Other role changes, and sending an invitation again, still work.
- A roll is in order of name, and keeps each name as it was when voting opened.
- An election that was opened before there were rolls has none. Any member may vote in it, and it stops no change to an account. It still needs three ballots to be counted.
- An election that was saved before offices had several seats has one to each office.
- An older result of one or two ballots is still recounted by a decline, until its winners' time runs out.
- An older result's winners have their 168 hours from the count that seated them, even if they were never told of a limit.
- A ballot may leave out anyone, or a whole office. Voting again starts from a blank ballot, and replaces all of the last.
- While voting is open, members see how many have voted, and only their own time of voting.
- A closing time is optional, and has to be in the future. Until it passes, an officer may move it, clear it or close early.
- An officer is warned before closing with too few ballots, and members then see the turnout and the reason.
- The committee lists each office's holders together, in order of name, with each one's answer or time limit, and how many seats are vacant.
- A by-election's title starts as "By-election: " and the first election's, cut to 80 characters in all. Its note starts empty, and nobody is standing. It has its own nominations, roll, tie order, ballots, answers and mail.
- An election's page links to each of its by-elections, oldest first, and theirs link back. Another is called from the first election's page.
- A by-election's winner is marked "By-election" on the first election's committee, under the name that its paper gave them. So namesakes are only numbered within one election. The first election's counts still call those seats vacant.
- If the server's clock is set back, a result that a by-election has followed may look provisional again, but every answer to it is refused.
- An election that's made by hand has nothing to do with any other, so anyone may stand in it.
- A count has each office once, and under it each filled seat in turn, which names the winners of the earlier ones. If more than three show figures, each starts folded to one line, with its winner and their votes.
- A vote is passed on if its ballot's first choice for the office isn't available. A seat shows how many of each candidate's votes were passed on only if at least three were in all, for that seat.
- Someone whom a recount moves is asked to answer for their new seat, unless they've accepted that one before, or kept it with no answer. Otherwise, getting a seat back starts a new 168 hours.
- Everyone sees when each winner's time ends, and after that, "Kept, with no answer". The winner's mail gives the limit in UTC.
- Members are mailed when voting opens, and when a count gives them a seat or takes one away. Mail names the office, and no seat's number, and a recount that leaves someone in their office mails them nothing. None of that is mailed to someone who by then is disabled, is no longer admitted or has yet to use their invitation.
- Disabling an account leaves its ballots and its seats as they are, and its nominations count if it's enabled before voting opens. A disabled winner can't answer until they're enabled again, and their time runs meanwhile.
