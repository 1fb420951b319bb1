// Where an officer lists an election's offices, and edits or deletes it.
import calls { Seen }
import editing { Draft }
import icons { Icon }
import router
import extra/sortable { Sortable }
import widgets/dialog
import widgets/toasts
import ../../share/direction { isolated }
import ../../src/account
import ../../src/by_elections
import ../../src/elections { Office, Summary }
import ../../src/offices
import ./layout { Field, Isolated, Shell }

const usual_offices: List<Text> = ["President", "Vice President", "Secretary", "Treasurer"]

view SetupScreen(id: Text) at "/elections/{id}/setup" in Shell {
  live election = await Server.elections.get(id)
  live related = await Server.by_elections.related(id)
  live is_officer = await Server.account.is_officer()

  <title>"Set up {isolated(@election.details.title)}"</title>
  <header>
    <hgroup><h1>"Set up the election"</h1><p><Isolated text={@election.details.title}/></p></hgroup>
    <a class="button primary" href="/elections/{id}">"Done"</a>
  </header>
  if not @is_officer {
    <p class="alert">"Only a returning officer can set up an election."</p>
  } else if @election.stage is not :nominating {
    <p class="alert">"Voting has opened, so this election can no longer be changed."</p>
  } else {
    <div class="with-aside">
      if @related.first is none {
        <OfficeList election={@election}/>
      } else {
        <VacantSeats offices={@election.offices}/>
      }
      <aside><DetailsForm election={@election}/><DeleteButton election={@election}/></aside>
    </div>
  }
}

view VacantSeats(offices: List<Office>) {
  <div class="card stack">
    <h2>"Offices, most senior first"</h2>
    <p class="muted">"A by-election is for just the vacant seats, so these can't be changed."</p>
    <ol class="list ranked">
      for position, office in offices {
        <li>
          <span class="place">{position + 1}</span>
          <b class="name"><Isolated text={office.title}/></b>
          <span class="seats">{office.seats.with_noun("seat", "seats")}</span>
        </li>
      }
    </ol>
  </div>
}

view OfficeList(election: Summary) {
  // A move shows at once, and goes back if the server refuses it.
  live order = Server.offices.reorder.pending_for(election.id)?.order else []
  live shown = election.offices.sorted_by(office => @order.find(office.id) else @order.size)
  var resizing: Text? = none  // The id of the office whose seats are being changed.

  fn reorder(move: sortable.Move<Text>) {
    var ids = @shown.map(office => office.id)

    // allow(unchecked-edit): a move is made on top of whatever a refresh has brought.
    seen = Seen.of(ids)
    move.apply(edit ids, id => id)
    Server.offices.reorder(election.id, seen, ids)
  }

  <div class="card stack">
    <h2>"Offices, most senior first"</h2>
    <p class="muted">
      "They're settled in this order, and each winner leaves the races below. Drag one to move it."
    </p>
    <Sortable
      class="ranked"
      items={@shown}
      id={office => office.id}
      name={office => office.title}
      label="Offices"
      on.move={reorder(value)}
    >
      view row(office) {
        <OfficeRow
          id={election.id}
          office={office}
          place={(@shown.find(office) else 0) + 1}
          on.change_seats={@resizing = office.id}
        />
      }
    </Sortable>
    <NewOfficeForm election={election}/>
  </div>
  if election.offices.first_where(it => it.id == @resizing) is some(office) {
    <SeatsDialog id={election.id} office={office} on.close={@resizing = none}/>
  }
}

view OfficeRow(id: Text, office: Office, place: Int, on.change_seats) {
  <span class="place">{place}</span>
  <b class="name"><Isolated text={office.title}/></b>

  seats = office.seats.with_noun("seat", "seats")

  <button
    class="small seats"
    aria-label="Change {office.title}'s {seats}"
    on.click={on.change_seats()}
  >
    {seats}
  </button>
  <button
    class="ghost icon"
    aria-label="Remove {office.title}"
    on.click={
      if await dialog.confirm(
        "Remove {isolated(office.title)}?",
        detail: "Any nominations for it go too.",
        accept: "Remove",
        is_destructive: true,
      ) {
        await Server.offices.remove(id, office.id)
      }
    }
  >
    <Icon name={icons.x}/>
  </button>
}

view SeatsDialog(id: Text, office: Office, on.close) {
  var draft = Draft.of(office.seats)

  <dialog.Dialog aria-label="Seats for {office.title}" on.close={on.close()}>
    <form
      edits={edit @draft}
      key={office.id}
      on.submit={
        await Server.offices.set_seats(id, office.id, form)
        await on.close()
      }
    >
      <h2>"Seats for " <Isolated text={office.title}/></h2>
      <p class="muted">"Anyone who is standing for it stays standing."</p>
      <Field label="Number of seats" inputmode="numeric" value={edit @draft} required autofocus/>
      <footer>
        <button class="primary">"Save seats"</button>
        <button type="button" on.click={on.close()}>"Cancel"</button>
      </footer>
    </form>
  </dialog.Dialog>
}

view NewOfficeForm(election: Summary) {
  <form
    class="new-office"
    on.submit={
      await Server.offices.add(election.id, form)
      form.reset()
    }
  >
    <Field label="New office" name="title" placeholder="Name an office" required/>
    <Field label="Seats" name="seats" inputmode="numeric" value="1" required/>
    <button>"Add office"</button>
  </form>
  <div class="row">
    for title in usual_offices if not election.offices.any(office => office.title == title) {
      <button
        class="ghost small"
        aria-label="Add {title}"
        on.click={await Server.offices.add(election.id, title)}
      >
        <Icon name={icons.plus}/>{title}
      </button>
    }
  </div>
}

view DetailsForm(election: Summary) {
  var draft = Draft.of(election.details)

  <form
    class="card"
    edits={edit @draft}
    key={election.id}
    on.submit={
      await Server.elections.describe(election.id, form)
      toasts.show("Saved", kind: :success)
    }
  >
    <h2>"Details"</h2>
    <Field label="Title" value={edit @draft.title} required/>
    <div><label>"Note to members" <textarea value={edit @draft.note}></textarea></label></div>
    <button>"Save details"</button>
  </form>
}

view DeleteButton(election: Summary) {
  <button
    class="ghost danger"
    on.click={
      if await dialog.confirm(
        "Delete {isolated(election.details.title)}?",
        detail: "Its offices and nominations go too.",
        accept: "Delete",
        is_destructive: true,
      ) {
        await Server.elections.delete(election.id)
        router.push("/")
      }
    }
  >
    "Delete this election"
  </button>
}
