// One election, at whichever stage it has reached.
import icons { Icon }
import ../../share/direction { isolated }
import ../../share/turnout { fewest_ballots }
import ../../src/account
import ../../src/by_elections { Related }
import ../../src/elections { Summary }
import ../../src/nominations { Slate }
import ../../src/results { Results }
import ../../src/rolls
import ../../src/voting { Poll }
import ./candidates { Races, Statements }
import ./committee { Committee }
import ./counts { Counts }
import ./layout { Isolated, Shell }
import ./officer_desk { CloseVoting, OpenVoting }
import ./own_nomination { OwnNomination }
import ./own_seat { OwnSeat }
import ./own_vote { OwnVote }
import ./related { ByElections, FirstElection }
import ./roll { Roll }
import ./stages { Steps, agreed_poll }
import ./tie_order { TieOrder }

view ElectionScreen(id: Text) at "/elections/{id}" in Shell {
  live election = await Server.elections.get(id)
  live slate = await Server.nominations.slate(id)
  live poll = await Server.voting.poll(id)
  live voters = await Server.rolls.names(id)
  live counted = await Server.results.get(id)
  live related = await Server.by_elections.related(id)
  live is_officer = await Server.account.is_officer()

  <title>{isolated(@election.details.title)}</title>
  <header>
    <hgroup>
      <h1><Isolated text={@election.details.title}/></h1>
      <p class="written">{@election.details.note}</p>
      if @related.first is some(link) { <FirstElection link={link}/> }
    </hgroup>
    if @is_officer and @election.stage is :nominating {
      <a class="button" href="/elections/{id}/setup"><Icon name={icons.settings_2}/>"Set up"</a>
    }
  </header>
  <Steps stage={@election.stage}/>
  match (agreed_poll(@election, @slate, @poll), @counted) {
    (none, _) => <Nominating election={@election} slate={@slate} is_officer={@is_officer}/>
    (some(poll), none) if @election.stage is :not_counted => <NotCounted
      election={@election}
      slate={@slate}
      poll={poll}
      voters={@voters}
    />
    (some(poll), none) => <Voting
      election={@election}
      slate={@slate}
      poll={poll}
      voters={@voters}
      is_officer={@is_officer}
    />
    (some(poll), some(counted)) => <Counted
      election={@election}
      slate={@slate}
      poll={poll}
      voters={@voters}
      counted={counted}
      related={@related}
    />
  }
}

view Nominating(election: Summary, slate: Slate, is_officer: Bool) {
  <div class="with-aside">
    <div class="stack">
      <Races election={election} slate={slate}/>
      <Statements candidates={slate.candidates}/>
    </div>
    <aside>
      <OwnNomination election={election} slate={slate}/>
      if is_officer { <OpenVoting id={election.id}/> }
    </aside>
  </div>
}

view Voting(election: Summary, slate: Slate, poll: Poll, voters: List<Text>?, is_officer: Bool) {
  <OwnVote id={election.id} poll={poll}/>
  <div class="with-aside">
    <div class="stack">
      <Races election={election} slate={slate}/>
      <Statements candidates={slate.candidates}/>
    </div>
    <aside>
      if is_officer { <CloseVoting id={election.id} poll={poll}/> }
      <TieOrderAndRoll poll={poll} slate={slate} voters={voters}/>
    </aside>
  </div>
}

view NotCounted(election: Summary, slate: Slate, poll: Poll, voters: List<Text>?) {
  <div class="card featured banner">
    <div>
      <h2>"Not counted"</h2>
      <p class="turnout">
        "Voting closed with {poll.ballots_cast.with_noun("ballot", "ballots")} cast."
      </p>
      <p>
        "A count of fewer than {fewest_ballots} would show how people voted, so none was made, and nobody is elected."
      </p>
    </div>
  </div>
  <div class="with-aside">
    <div class="stack"><Races election={election} slate={slate}/></div>
    <aside>
      <TieOrderAndRoll poll={poll} slate={slate} voters={voters}/>
    </aside>
  </div>
}

view Counted(
  election: Summary,
  slate: Slate,
  poll: Poll,
  voters: List<Text>?,
  counted: Results,
  related: Related,
) {
  if counted.mine is some(race) {
    won = counted.latest.races[race]
    <OwnSeat
      id={election.id}
      race={race}
      office={won.office}
      has_colleagues={won.holders.size > 1}
    />
  }
  <Committee
    offices={election.offices}
    results={counted}
    slate={slate}
    by_elected={related.winners}
  />
  <ByElections id={election.id} related={related}/>
  <div class="with-aside">
    <div class="stack"><Counts results={counted} slate={slate}/></div>
    <aside>
      <div class="card stack">
        <h2>"How it's counted"</h2>
        <p class="muted">
          "Offices are settled from the top down. Each ballot is one vote for its highest choice who is still available, and the most votes win."
        </p>
        <p class="muted">
          "When someone wins a higher office or declines this one, their votes pass to each voter's next choice."
        </p>
        if slate.races.any(race => race.seats > 1) {
          <p class="muted">
            "An office's seats are filled one at a time. Every ballot counts in full for each, so a winner's votes pass on to the next seat too."
          </p>
        }
      </div>
      <TieOrderAndRoll poll={poll} slate={slate} voters={voters}/>
    </aside>
  </div>
}

// What was fixed when voting opened. It stays on show at every later stage.
view TieOrderAndRoll(poll: Poll, slate: Slate, voters: List<Text>?) {
  <TieOrder order={poll.tie_order} slate={slate}/>
  <Roll names={voters} left_off={slate.left_off}/>
}
