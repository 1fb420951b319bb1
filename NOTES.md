# Notes

## Open questions
None.

## Rules that always hold
Who may see and do what:
- A visitor, or a newcomer who hasn't been admitted, sees nothing of any election and can't take part.
- A member may stand, and sees every election, with its candidates, its tie order, its roll's names and its counts. They see no addresses, nor who has voted.
- Only a returning officer sets up an election, opens its voting, decides when that closes, calls a by-election and admits members. An admin is an officer who also gives out roles. Both are members too.
- Nobody is put up for an office, or withdrawn from one that's still listed, by someone else.

The vote:
- The offices, their order, their numbers of seats, the candidates and the tie order are published before the first ballot, and never change afterward. Voters are shown the paper that their ballots are counted by. It has just those who stood and are on the roll, and its tie order has each of them once.
- An election's roll is everyone who is admitted and not disabled when its voting opens, even with an unused invitation. It never changes. Everyone on it can vote until the close, and nobody else can. So until then nobody, even an admin, can disable one of them, put them back to waiting or withdraw their invitation.
- A member has one ballot in an election. Only they can cast or replace it, and only while voting is open. It has one ranking for each office, of people who are standing for that, each at most once.
- Nobody is ever shown a ballot that has been cast, even its voter, and no refusal depends on one.
- No count is shown until voting has closed, and voting never reopens.
- An election whose voting opens can always be closed, its result read, and each winner's answer taken, however full its ballots are and however many decline. That's why README.md has a size limit.

The count:
- An election is counted only if it closes with at least three ballots, blank ones included. With fewer, it ends as "Not counted", and nobody is elected. Each count is of all its ballots, and no others.
- Offices are settled from the most senior down, and an office's seats one at a time. Each seat goes to the candidate who is ranked highest on the most ballots, among those who haven't won a seat or declined this office. A tie goes to whoever is earlier in the tie order, even a tie at no votes. So a seat is vacant only if nobody is available for it.
- An election and its by-elections fill one committee. Nobody holds two seats on it, or an office that they didn't stand for or have declined, and no office has more holders than the seats that were published.
- Once a seat is won with just one or two votes, that office's later seats show no figures in that count, and their winners are listed in order of name. Those figures, and the order in which those seats were won, reach nobody, not even an admin or by the order of the mail. Each count is judged by itself, and withholds no other totals.

The answers:
- Only a winner can accept or decline their seat, and an answer is never taken back. An office's seats are equal, so they answer for the office. Declining gives it up for good, and puts them back into the others that they stood for.
- Each decline brings a recount from the same ballots, which may move or unseat anyone, even if they had accepted or kept their seat. Nothing else changes a result, and the earlier counts stay on show.
- A winner has 168 hours to answer, from the count that gave them the seat, and then keeps it. A recount that leaves them in it doesn't restart that, and nor does being disabled. Someone whom a recount moves has a new 168 hours, unless they had already accepted or kept that same seat.

By-elections:
- One is called only for a final result that isn't itself a by-election's, and is for just the seats that were then vacant. Its offices are in the first election's order, and can't be changed.
- An election never has two under way. One is under way until it's final, "Not counted" or deleted.
- A by-election changes none of the first election's counts, answers or time limits. Its winners are listed on that election's committee once its own result is final, and not before.

## Other rules
Setting up:
- One server is one club. Any officer may run any of its elections, and may stand and vote in it.
- An election can be retitled, edited or deleted until voting opens, and its candidates aren't told. Moving an office, changing its seats or opening the vote is refused if what the officer saw has since changed.
- An office has 1 seat by default, and members see any larger number where they stand, vote and read the result. Changing the number keeps the office's nominations, and removing the office ends them.
- Two offices in an election can't share a title, even with other capitals, extra spaces or invisible characters.
- Titles have up to 80 characters, and notes and statements up to 500. A member's statement is kept while they aren't standing, but isn't shown.

Names:
- Candidates in one election whose names have the same letters are numbered, as in "Sam Lee (2)", even if one is then left off the paper. Accents make names different for that, but capitals, spaces, digits, punctuation and invisible characters don't. A circle has the initials, and the color, of the name without its number.
- The candidates, the roll and each office's holders are in order of name. That disregards capitals and accents, by one rule for all languages, so Å goes with A, and Ł with L.
- A name or a title that's written from right to left reads in its own direction, and never moves what's around it, on the page or in mail.
- The officer who admits someone checks that their name is their own. The app doesn't notice one that's invisible, is that of a member who isn't standing, or imitates another with a different alphabet or direction of writing.

The roll and the vote:
- A candidate who is disabled or waiting as voting opens is left off the paper, though their nomination stays on record. The officer sees who and why beforehand, and members see it afterward. Someone who is both is shown as disabled.
- A roll keeps each name as it was when voting opened. Someone on it whose invitation has expired needs an officer to send that again. Someone who is admitted or enabled too late for it can read the election, and is told why they can't vote. A refusal to shut out a voter names each open election that they can vote in.
- The tie order is drawn by lot, and serves for all of an election's offices.
- A ballot may leave out anyone, or a whole office. Voting again starts from a blank ballot, and replaces all of the last. While voting is open, members see how many have voted, and only their own time of voting.
- A closing time is optional, and has to be in the future. Until it passes, an officer may move it or clear it. An officer is warned before closing with too few ballots, and members then see the turnout and the reason.

Results:
- The committee shows each holder's answer or time limit, or "Kept, with no answer", and how many seats are vacant.
- A count has each office once, and under it each filled seat in turn, which names the winners of the earlier ones. If more than three show figures, each starts folded to one line, with its winner and their votes. A vote is passed on if its ballot's first choice for the office isn't available.
- Disabling an account leaves its ballots and its seats as they are. A disabled winner can't answer until they're enabled again.
- Members are mailed when voting opens, and when a count gives them an office or takes one away. A winner's mail names the office, but not which of its seats, and gives the time limit in UTC. Nothing is mailed to someone who by then is disabled, is no longer admitted or has yet to use their invitation.
- An election's page catches up with whatever has changed, with no error, whether the member stayed on it, was offline or pressed Back.

By-elections:
- A by-election's title starts as "By-election: " and the first election's, cut to 80 characters in all. Its note starts empty, and it has its own nominations, roll, tie order, ballots, answers and mail.
- Someone who is already on the committee can't stand in its by-election, even by giving up their seat. Someone who declined an office can stand only for the others. Both can still vote, and neither is barred from an election that's made by hand.
- An election's page links to each of its by-elections, oldest first, and theirs link back. Their winners are marked "By-election" on its committee, under the name that their own paper gave them. Its counts still call those seats vacant.

Older releases:
- What an older release saved still stands. An election from before there were several seats has one to each office, and an older paper or roll keeps its order. One that was opened before there were rolls has none, so any member may vote in it and it stops no change to an account, but it still needs three ballots. A result of one or two ballots stands, and is recounted by a decline. Its winners, like any older result's, have 168 hours from the count that seated them, even if they were never told.
