// Where a member ranks the candidates. The ranking is never stored on the device.
import calls
import icons { Icon }
import locale
import router
import widgets/dialog
import widgets/toasts
import ../../share/direction { isolated }
import ../../src/ballots { Receipt }
import ../../src/elections
import ../../src/nominations { Slate }
import ../../src/paper { Ballot }
import ../../src/voting
import ./candidates { Statements }
import ./layout { Isolated, Shell }
import ./ranking { Ranking }
import ./roll { off_roll_reason }
import ./stages { agreed_poll }

view BallotScreen(id: Text) at "/elections/{id}/ballot" in Shell {
  live election = await Server.elections.get(id)
  live slate = await Server.nominations.slate(id)
  live poll = await Server.voting.poll(id)

  <title>"Your ballot"</title>
  <header>
    <hgroup><h1>"Your ballot"</h1><p><Isolated text={@election.details.title}/></p></hgroup>
    <a class="button" href="/elections/{id}"><Icon name={icons.arrow_left}/>"Back"</a>
  </header>

  // These two refusals each rest on one reply, so they needn't wait for the others to agree.
  if @election.stage is not :nominating | :voting {
    <p class="alert">"Voting has closed."</p>
  } else if @poll?.is_off_roll == true {
    <p class="alert">"You can't vote in this election. {off_roll_reason}"</p>
  } else if agreed_poll(@election, @slate, @poll) is some(poll) {
    <div class="with-aside">
      <BallotForm id={id} slate={@slate} receipt={poll.receipt}/>
      <aside><Statements candidates={@slate.candidates}/></aside>
    </div>
  } else {
    <p class="alert">"Voting hasn't opened yet."</p>
  }
}

view BallotForm(id: Text, slate: Slate, receipt: Receipt) {
  var rankings = List.filled(slate.races.size, List<Text>())
  live decision = calls.deciding_on(receipt)
  live skipped = skipped_offices(slate, @rankings)

  // Someone who has ranked the names may think that they've voted.
  task uncast {
    run while @rankings.any(ranking => not ranking.is_empty())

    await router.ask_before_leaving("This ballot hasn't been cast. Leave anyway?")
  }

  fn cast() {
    if not @skipped.is_empty() {
      question = "Leave {locale.list(@skipped.map(isolated))} blank?"
      if not await dialog.confirm(
        question,
        detail: "You'll have no say where you've ranked nobody.",
        accept: "Cast it anyway",
        decline: "Keep ranking",
      ) {
        return
      }
    }

    await Server.ballots.cast(id, @decision.seen, Ballot { rankings: @rankings })
    @rankings.fill([])
    toasts.show("Your ballot has been cast.", kind: :success)
    router.push("/elections/{id}")
  }

  <form class="stack" on.submit={await cast()}>
    <p>
      "Pick names in the order that you'd like them. Your vote goes to the first who is still available, so a later choice never takes it from an earlier one."
    </p>
    if receipt.cast_at is not none {
      <p class="alert warning">"You've already voted. This ballot will replace all of that one."</p>
    }
    for position, race in slate.races key position {
      <Ranking position={position} race={race} slate={slate} ranked={edit @rankings[position]}/>
    }
    <div class="row">
      <button class="primary"><Icon name={icons.vote}/>"Cast my ballot"</button>
      <small class="muted">"Once it's cast, it's never shown to anyone, even you."</small>
    </div>
  </form>
}

// The offices that have candidates, none of whom has been ranked.
fn skipped_offices(slate: Slate, rankings: [List<Text>]) -> List<Text> {
  var skipped = List<Text>()
  for position, race in slate.races {
    if rankings[position].is_empty() and not race.candidates.is_empty() {
      skipped.push(race.office)
    }
  }

  skipped
}
