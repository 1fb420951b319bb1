// Who may vote in an election.
import ../../share/direction { isolated }
import ../../src/paper { Exclusion, LeftOff }
import ./layout { Isolated }

pub const off_roll_reason =
  "The roll was fixed when voting opened, and you were admitted or enabled after that."

pub table why_left_off(reason: Exclusion) -> Str {
  :disabled => "their account was disabled"
  :waiting  => "they were put back to waiting"
}

pub view Roll(names: List<Text>?, left_off: List<LeftOff>) {
  voters = names else return

  for person in left_off key person.id {
    <p class="alert">
      "{isolated(person.name)} stood, but was left off the paper, since {why_left_off(person.reason)} before voting opened."
    </p>
  }
  <div class="card stack">
    <h2>"{voters.size} on the roll"</h2>
    <p class="muted">"It was fixed when voting opened, and doesn't show who has voted."</p>
    <ul class="roll" tabindex="0" aria-label="The roll">
      for i, name in voters key i { <li><Isolated text={name}/></li> }
    </ul>
  </div>
}
