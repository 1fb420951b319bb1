# Notes

## Open questions
- **May an officer shape the roll just before voting opens?** We say yes, even if they're standing. They could disable a rival, open the vote and enable them again, or invite addresses of their own first. Members see the roll and who was left off, but can't undo either. The alternative is to have a second officer confirm the roll.
- **May an older result of one or two ballots still be recounted?** We say yes, until its winners' time runs out, since each decline brings a recount. That can show a voter's next choice. The alternative is to refuse those declines.
- **When does the time start for an older result's winners?** At the count that gave them the seat, as for any other. So a result that's over a week old is final as soon as this release starts, though its winners were never told of a limit. The alternative is to give them a week from the upgrade.
- **Is someone whose invitation has expired on the roll?** We say yes, since it's unused. They need an officer to send it again before they can vote.

## Rules that always hold
Who may see and do what:
- A visitor, or a newcomer who hasn't been admitted, sees nothing of any election and can't take part.
- A member sees every election, its candidates, its tie order and its counts. They see its roll's names, but no addresses, nor who has voted. They may stand, and may vote if they're on the roll.
- Only a returning officer sets up an election, opens its voting, decides when that closes, and admits members. An admin is an officer who also gives out roles. Both are members too.

The election:
- Nobody is put up for an office, or withdrawn from one that's still listed, by someone else. A nomination stays on record even if its member is left off the paper.
- The offices, their order, the candidates and the tie order are published before the first ballot, and never change afterward.
- Voters are shown the paper that their ballots are counted by. It has just those who stood and are on the roll, and its tie order has each of them once, and nobody else.
- An election's roll is everyone who is admitted and not disabled when its voting opens, even with an unused invitation. It never changes. Everyone on it can vote until the close, and nobody else can.
- While voting is open, nobody, even an admin, can disable someone on its roll, put them back to waiting or withdraw their invitation.
- A member has one ballot in an election. Only they can cast or replace it, and only while voting is open.
- A ballot ranks only people who are standing for that office, and each of them at most once.
- Nobody is ever shown a ballot that has been cast: not an officer, not an admin, and not its voter. No refusal depends on one either.
- No count is shown until voting has closed, and voting never reopens.

The count:
- Offices are settled from the most senior down. Each goes to the candidate who is ranked highest on the most ballots, among those who haven't won a higher office or declined this one.
- An election is counted only if it closes with at least three ballots, blank ones included. With fewer, it ends as "Not counted", and nobody is elected. Counts that were made before this rule stand.
- Each count is of all the election's ballots, and no others.
- A tie goes to whoever is earlier in the tie order.
- An office is vacant only if nobody is available for it. So someone can win with no votes: if no ballot ranks any available candidate, the tie order decides.
- Nobody holds two offices, or one that they didn't stand for or have declined.
- Only a winner can accept or decline their seat, and an answer is never taken back.
- Declining gives up that one office for good. The member goes back into the others that they stood for, and can decline any that they then win.
- A winner has 168 hours to answer, from the count that gave them the seat. A recount that leaves them in it doesn't restart that. From the moment it runs out, they're treated as having accepted, even if they're disabled.
- Silence never costs anyone a seat, and never changes a count.
- Each decline brings a recount from the same ballots. Nothing else changes a result, and the earlier counts stay on show.
- A recount may move or unseat someone who didn't decline, even if they had accepted or kept their seat.

## Other rules
- One server is one club. Any officer may run any of its elections, and may stand and vote in it.
- An election can be edited or deleted only until voting opens. Voting can't open with fewer than three on the roll, or with none of them standing.
- An election may be retitled after people have stood, and its candidates aren't told.
- Before opening the vote, an officer sees who will be left off the paper, and is refused if that has since changed. Members see it afterward, with the reason. Someone who is both disabled and waiting is shown as disabled.
- Two offices in an election can't share a title, even with other capitals, extra spaces or invisible characters. An office can't be renamed, and removing one ends the nominations for it.
- Moving an office is refused if another officer has just changed the list.
- Titles have up to 80 characters, and notes and statements up to 500.
- Candidates are listed by name, and those whose names have the same letters are numbered, as in "Sam Lee (2)". Capitals, spaces, digits, punctuation and invisible characters don't make a name different.
- The officer who admits someone checks that their name is their own. The app doesn't notice one that's invisible, is that of a member who isn't standing, or imitates another with a different alphabet or direction of writing.
- The tie order is drawn by lot when voting opens, and serves for all of that election's offices.
- Someone who is admitted or enabled while voting is open can read the election, and is told why they can't vote.
- A refusal to shut out someone on a roll names each open election that they can vote in. Other role changes, and sending an invitation again, still work.
- A roll is in order of name, and keeps each name as it was when voting opened.
- An election that was opened before there were rolls has none. Any member may vote in it, and it stops no change to an account. It still needs three ballots to be counted.
- A ballot may leave out anyone, or a whole office. Voting again starts from a blank ballot, and replaces all of the last.
- While voting is open, members see how many have voted, and only their own time of voting.
- A closing time is optional, and has to be in the future. Until it passes, an officer may move it, clear it or close early.
- An officer is warned before closing with too few ballots, and members then see the turnout and the reason.
- A race shows how many of each candidate's votes were passed on only if at least three were in all.
- Someone whom a recount moves is asked to answer for their new seat, unless they've accepted that one before, or kept it with no answer. Otherwise, getting a seat back starts a new 168 hours.
- Everyone sees when each winner's time ends, and after that, "Kept, with no answer". The winner's mail gives the limit in UTC.
- Members are mailed when voting opens, and when a count gives them a seat or takes one away. Nothing is mailed to someone who is disabled, or no longer admitted, by then.
- Disabling an account leaves its ballots and its seats as they are, and its nominations count if it's enabled before voting opens. A disabled winner can't answer until they're enabled again, and their time runs meanwhile.
