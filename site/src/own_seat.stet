// Asks a winner whether they'll take their seat.
import widgets/dialog
import widgets/toasts
import ../../share/direction { isolated }
import ../../src/seats
import ./layout { Isolated }

pub view OwnSeat(id: Text, race: Size, office: Text, has_colleagues: Bool) {
  fn decline(asked_race: Size, asked_office: Text) {
    others = if has_colleagues { "its other seats and " } else { "" }
    detail = "The same ballots will be counted again, which may change who holds {others}the offices below it. You stay in any others that you stood for. You can't take this back."
    if await dialog.confirm(
      "Decline {isolated(asked_office)}?",
      detail: detail,
      accept: "Decline and recount",
      is_destructive: true,
    ) {
      await Server.seats.decline(id, asked_race)
      toasts.show("You declined {isolated(asked_office)}, and the ballots have been recounted.")
    }
  }

  fn accept(asked_race: Size, asked_office: Text) {
    others = if has_colleagues { "a colleague or " } else { "" }
    detail = "You can't decline it afterward. If {others}someone above you declines, the recount may still move or unseat you."
    if await dialog.confirm(
      "Accept {isolated(asked_office)}?",
      detail: detail,
      accept: "Take the seat",
    ) {
      await Server.seats.accept(id, asked_race)
    }
  }

  <div class="card featured banner">
    <div>
      <h2>"You've been elected " <Isolated text={office}/></h2>
      <p>
        "Will you serve? If not, the same ballots decide who does. If you don't answer in time, you keep the seat."
      </p>
    </div>
    <button class="primary" on.click={await accept(race, office)}>"Accept"</button>
    <button on.click={await decline(race, office)}>"Decline"</button>
  </div>
}
