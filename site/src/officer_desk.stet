// The returning officer's controls for moving an election on.
import calls
import editing { Draft }
import locale
import widgets/dialog
import ../../share/direction { isolated }
import ../../share/turnout { fewest_ballots }
import ../../src/closing { Deadline }
import ../../src/voting { Poll, Proposal }
import ./layout { Field }
import ./roll { why_left_off }

pub view OpenVoting(id: Text) {
  live proposal = Server.voting.proposal(id)

  if @proposal is some(proposal) { <OpeningForm id={id} proposal={proposal}/> }
}

view OpeningForm(id: Text, proposal: Proposal) {
  live decision = calls.deciding_on(proposal.lineup)
  live unwanted =
    proposal.lineup.races.filter(race => race.candidates.is_empty()).map(race => race.office)
  live has_too_few = proposal.voters < fewest_ballots

  <form
    class="card"
    on.submit={
      if await dialog.confirm(
        "Close nominations and open voting?",
        detail: "The offices, the candidates and the roll of voters can't be changed afterward.",
        accept: "Publish the ballot",
      ) {
        await Server.voting.open(id, @decision.seen, form)
      }
    }
  >
    <h2>"Returning officer"</h2>
    <p class="muted">
      "Opening the vote fixes the candidates and the voters, and draws the order that settles ties."
    </p>
    if @has_too_few {
      <p class="alert warning">
        "Voting needs at least {fewest_ballots} on the roll, which would have {proposal.voters}."
      </p>
    } else {
      <p class="muted">"The roll would have {proposal.voters} people."</p>
    }
    if proposal.why_too_large is some(reason) { <p class="alert warning">{reason}</p> }
    for person in proposal.lineup.left_off key person.id {
      <p class="alert warning">
        "{isolated(person.name)} will be left off the paper, since {why_left_off(person.reason)}."
      </p>
    }
    if not @unwanted.is_empty() {
      <p class="alert warning">
        "With nobody standing, {locale.list(@unwanted.map(isolated))} would be left vacant."
      </p>
    }
    <Field label="Closing time (optional)" name="closes_at" type="datetime-local"/>
    <button
      class="primary"
      disabled={
        @has_too_few
          or proposal.why_too_large is not none
          or @unwanted.size == proposal.lineup.races.size
      }
    >
      "Open voting"
    </button>
  </form>
}

const too_few_warning = "With fewer than {fewest_ballots} ballots, closing ends the election with no count, and nobody is elected."

pub view CloseVoting(id: Text, poll: Poll) {
  live has_too_few = poll.ballots_cast < fewest_ballots

  <div class="card stack">
    <h2>"Returning officer"</h2>
    <DeadlineForm id={id} deadline={poll.deadline}/>
    <hr/>
    if @has_too_few {
      <p class="alert warning">{too_few_warning}</p>
    } else {
      <p class="muted">"Closing the vote counts the ballots, and shows everyone the result."</p>
    }
    <button
      on.click={
        question = "Close voting with {poll.ballots_cast.with_noun("ballot", "ballots")} cast?"
        finality = "Voting can't be reopened."
        if await dialog.confirm(
          question,
          detail: if @has_too_few { "{too_few_warning} {finality}" } else { finality },
          accept: if @has_too_few { "Close without a count" } else { "Count the ballots" },
          is_destructive: @has_too_few,
        ) {
          await Server.closing.close_now(id)
        }
      }
    >
      "Close voting"
    </button>
  </div>
}

view DeadlineForm(id: Text, deadline: Deadline) {
  var draft = Draft.of(deadline)

  <form edits={edit @draft} key={id} on.submit={await Server.closing.set_deadline(id, form)}>
    <Field label="Closing time (optional)" type="datetime-local" value={edit @draft.closes_at}/>
    <button>"Save time"</button>
  </form>
}
