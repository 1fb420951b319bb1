// Who holds each office, by the latest count.
import avatar { Avatar }
import icons { Icon }
import ../../src/nominations { Slate }
import ../../src/results { Results }
import ./candidates { name_of }

pub view Committee(results: Results, slate: Slate) {
  <ol class="committee" aria-label="Elected">
    for position, race in results.latest.races key position {
      <li class="card" class.vacant={race.winner is none}>
        <span class="title">{race.office}</span>
        if race.winner is some(winner) {
          <Avatar class="portrait" name={name_of(slate, winner)}/>
          <span class="holder">{name_of(slate, winner)}</span>
          if results.unanswered.has(position) {
            <span class="badge warning">"Yet to answer"</span>
          } else {
            <span class="badge success">"Accepted"</span>
          }
        } else {
          <span class="portrait"><Icon name={icons.armchair}/></span>
          <span class="holder">"Vacant"</span>
        }
      </li>
    }
  </ol>
  <p class="muted">
    if results.unanswered.is_empty() {
      "No winner is left to answer, so this result is final."
    } else {
      "This result is provisional until every winner has accepted."
    }
  </p>
}
