// What a member is standing for, and their statement to the voters.
import editing { Draft }
import locale
import widgets/toasts
import ../../share/direction { isolated }
import ../../src/elections { Summary }
import ../../src/nominations { Candidate, Slate }

pub view OwnNomination(election: Summary, slate: Slate) {
  <div class="card stack featured">
    if slate.mine is some(candidate) {
      offices = election.offices.filter(office => candidate.offices.has(office.id))
      <h2>"You're standing for {locale.list(offices.map(office => isolated(office.title)))}"</h2>
      <StatementForm id={election.id} candidate={candidate}/>
    } else if slate.bars.any(it => it.reason is :holds_a_seat) {
      <h2>"You already have a seat on this committee"</h2>
      <p>"Nobody may hold two, so you can't stand in this by-election. You can still vote."</p>
    } else {
      <h2>"Would you serve?"</h2>
      <p>
        "Stand for every office that you'd be willing to hold. If you win one, you leave the races below it, and your votes there pass to each voter's next choice."
      </p>
    }
  </div>
}

view StatementForm(id: Text, candidate: Candidate) {
  var draft = Draft.of(candidate.statement)

  <form
    edits={edit @draft}
    key={id}
    on.submit={
      await Server.nominations.set_statement(id, form)
      toasts.show("Your statement is saved.", kind: :success)
    }
  >
    <div>
      <label>
        "Your statement"
        <textarea value={edit @draft} placeholder="What would you do for the club?"></textarea>
      </label>
    </div>
    <button>"Save statement"</button>
  </form>
}
