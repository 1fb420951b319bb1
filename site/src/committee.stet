// Who holds each office, by the latest count.
import avatar { Avatar }
import icons { Icon }
import locale
import ../../share/answering { hours_to_answer }
import ../../src/nominations { Slate }
import ../../src/results { Results }
import ./candidates { name_of }

pub view Committee(results: Results, slate: Slate) {
  <ol class="committee" aria-label="Elected">
    for position, race in results.latest.races key position {
      <li class="card" class.vacant={race.winner is none}>
        <span class="title">{race.office}</span>
        if (race.winner, results.answers[position]) is (some(winner), some(answer)) {
          <Avatar class="portrait" name={name_of(slate, winner)}/>
          <span class="holder">{name_of(slate, winner)}</span>
          match answer {
            :awaited(until) => {
              <span class="badge warning">"Yet to answer"</span>
              <small class="muted limit">"Has until {locale.date_time(until)}"</small>
            }
            :accepted => <span class="badge success">"Accepted"</span>
            :kept => <span class="badge success">"Kept, with no answer"</span>
          }
        } else {
          <span class="portrait"><Icon name={icons.armchair}/></span>
          <span class="holder">"Vacant"</span>
        }
      </li>
    }
  </ol>
  <p class="muted">
    if not results.answers.any(answer => answer is some(:awaited(_))) {
      "No winner is left to answer, so this result is final."
    } else {
      "This result is provisional until every winner has accepted, or has kept their seat by not answering in {hours_to_answer} hours."
    }
  </p>
}
