// Who may vote in an election.

pub const off_roll_reason =
  "The roll was fixed when voting opened, and you were admitted or enabled after that."

pub view Roll(names: List<Text>?) {
  voters = names else return

  <div class="card stack">
    <h2>"{voters.size} on the roll"</h2>
    <p class="muted">"It was fixed when voting opened, and doesn't show who has voted."</p>
    <ul class="roll" tabindex="0" aria-label="The roll">
      for i, name in voters key i { <li>{name}</li> }
    </ul>
  </div>
}
