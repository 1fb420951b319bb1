// The first screen lists the club's elections.
import icons { Icon }
import router
import widgets/dialog
import ../../share/direction { isolated }
import ../../src/account
import ../../src/elections { Duty, Summary }
import ./layout { Field, Isolated, Shell }
import ./stages { StageBadge }

view HomeScreen() at "/" in Shell {
  live listings = await Server.elections.list()
  live is_officer = await Server.account.is_officer()
  var is_creating = false

  <title>"Elections"</title>
  <header>
    <hgroup>
      <h1>"Elections"</h1>
      <p>"Stand for as many offices as you like. You can only win one."</p>
    </hgroup>
    if @is_officer {
      <button class="primary" on.click={@is_creating = true}>
        <Icon name={icons.plus}/>"New election"
      </button>
    }
  </header>
  if @listings.is_empty() {
    <div class="empty">
      <Icon name={icons.vote}/>
      <h2>"No elections yet"</h2>
      <p>"When a returning officer calls one, it will be listed here."</p>
    </div>
  }
  <ul class="elections">
    for listing in @listings key listing.election.id {
      <ElectionCard
        election={listing.election}
        duty={listing.duty}
        is_off_roll={listing.is_off_roll}
      />
    }
  </ul>
  if @is_creating { <NewElectionDialog on.close={@is_creating = false}/> }
}

view ElectionCard(election: Summary, duty: Duty?, is_off_roll: Bool) {
  <li class="card banner" class.featured={duty is not none}>
    <div>
      <p><StageBadge stage={election.stage}/></p>
      <h2><a href="/elections/{election.id}"><Isolated text={election.details.title}/></a></h2>
      <p class="muted">{election.offices.map(office => isolated(office.title)).join(" · ")}</p>
    </div>
    <a class="button" class.primary={duty is not none} href="/elections/{election.id}">
      match (duty, election.stage) {
        (some(:vote), _) => "Vote now"
        (some(:answer), _) => "Accept or decline your seat"
        (none, :nominating) => "See who's standing"
        (none, :voting) if is_off_roll => "You aren't on the roll"
        (none, :voting) => "You've voted"
        (none, :provisional | :final) => "See the counts"
        (none, :not_counted) => "See why"
      }
      <Icon name={icons.arrow_right}/>
    </a>
  </li>
}

view NewElectionDialog(on.close) {
  <dialog.Dialog aria-label="Call an election" on.close={on.close()}>
    <form
      on.submit={
        id = await Server.elections.create(form)
        router.push("/elections/{id}/setup")
      }
    >
      <h2>"Call an election"</h2>
      <Field label="Title" name="title" placeholder="Annual committee election" required autofocus/>
      <div>
        <label>"Note to members" <textarea name="note" placeholder="Optional"></textarea></label>
      </div>
      <footer>
        <button class="primary">"Create election"</button>
        <button type="button" on.click={on.close()}>"Cancel"</button>
      </footer>
    </form>
  </dialog.Dialog>
}
