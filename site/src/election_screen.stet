// One election, at whichever stage it has reached.
import icons { Icon }
import ../../src/account
import ../../src/elections
import ../../src/nominations
import ./candidates { Races, Statements }
import ./layout { Shell }
import ./own_nomination { OwnNomination }

view ElectionScreen(id: Text) at "/elections/{id}" in Shell {
  live election = await Server.elections.get(id)
  live slate = await Server.nominations.slate(id)
  live is_officer = await Server.account.is_officer()

  <title>{@election.details.title}</title>
  <header>
    <hgroup>
      <h1>{@election.details.title}</h1>
      <p class="written">{@election.details.note}</p>
    </hgroup>
    if @is_officer {
      <a class="button" href="/elections/{id}/setup"><Icon name={icons.settings_2}/>"Set up"</a>
    }
  </header>
  <div class="with-aside">
    <aside><OwnNomination election={@election} mine={@slate.mine}/></aside>
    <div class="stack">
      <Races election={@election} slate={@slate}/>
      <Statements candidates={@slate.candidates}/>
    </div>
  </div>
}
