// One election, at whichever stage it has reached.
import icons { Icon }
import ../../src/account
import ../../src/elections
import ../../src/nominations
import ../../src/voting
import ./candidates { Races, Statements }
import ./layout { Shell }
import ./officer_desk { OpenVoting }
import ./own_nomination { OwnNomination }
import ./own_vote { OwnVote }
import ./stages { Steps }
import ./tie_order { TieOrder }

view ElectionScreen(id: Text) at "/elections/{id}" in Shell {
  live election = await Server.elections.get(id)
  live slate = await Server.nominations.slate(id)
  live poll = await Server.voting.poll(id)
  live is_officer = await Server.account.is_officer()

  <title>{@election.details.title}</title>
  <header>
    <hgroup>
      <h1>{@election.details.title}</h1>
      <p class="written">{@election.details.note}</p>
    </hgroup>
    if @is_officer and @election.stage is :nominating {
      <a class="button" href="/elections/{id}/setup"><Icon name={icons.settings_2}/>"Set up"</a>
    }
  </header>
  <Steps stage={@election.stage}/>
  <div class="with-aside">
    <aside>
      if @poll is some(poll) {
        <TieOrder order={poll.tie_order} slate={@slate}/>
      } else {
        <OwnNomination election={@election} mine={@slate.mine}/>
        if @is_officer { <OpenVoting id={id} slate={@slate}/> }
      }
    </aside>
    <div class="stack">
      if @poll is some(poll) { <OwnVote id={id} poll={poll}/> }
      <Races election={@election} slate={@slate}/>
      <Statements candidates={@slate.candidates}/>
    </div>
  </div>
}
