// Whether this member has voted, and how many have.
import locale
import ../../src/voting { Poll }
import ./roll { off_roll_reason }

pub view OwnVote(id: Text, poll: Poll) {
  <div class="card featured banner">
    <div>
      if poll.is_off_roll {
        <h2>"You can't vote in this election"</h2>
        <p>{off_roll_reason}</p>
      } else if poll.receipt.cast_at is some(cast_at) {
        <h2>"You've voted"</h2>
        <p>"Your ballot was cast on {locale.date_time(cast_at)}."</p>
      } else {
        <h2>"Voting is open"</h2>
        <p>"Rank the candidates for each office."</p>
      }
      <p class="muted turnout">
        "{poll.ballots_cast.with_noun("ballot", "ballots")} cast so far."
        if poll.deadline.closes_at is some(closes_at) {
          " Voting closes on {locale.date_time(closes_at)}."
        }
      </p>
    </div>
    if poll.receipt.cast_at is not none {
      <a class="button" href="/elections/{id}/ballot">"Replace my ballot"</a>
    } else if not poll.is_off_roll {
      <a class="button primary" href="/elections/{id}/ballot">"Fill in my ballot"</a>
    }
  </div>
}
