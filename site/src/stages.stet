// How far an election has got.
import icons { Icon }
import ../../src/elections { Summary }
import ../../src/nominations { Slate }
import ../../src/stages { Stage }
import ../../src/voting { Poll }

// Gives the poll once these three replies agree that voting has opened, even if it has since
// closed. Each comes by itself, so one may be from before that, with other offices. Those from
// afterward all have the same offices, so a position from one can be used in another.
pub fn agreed_poll(election: Summary, slate: Slate, poll: Poll?) -> Poll? {
  if election.stage is not :nominating and slate.is_published { poll } else { none }
}

table step_title(stage: Stage) -> Str {
  :nominating  => "Nominations"
  :voting      => "Voting"
  :provisional => "Counted"
  :final       => "Final"
  :not_counted => "Not counted"
}

fn steps_through(stage: Stage) -> List<Stage> {
  if stage is :not_counted { return [:nominating, :voting, :not_counted] }
  [:nominating, :voting, :provisional, :final]
}

pub view Steps(stage: Stage) {
  <ol class="steps" aria-label="Stages">
    for step in steps_through(stage) {
      is_done = Int(step) < Int(stage)
      <li class.done={is_done} aria-current={if step == stage { "step" }}>
        if is_done { <Icon name={icons.check} class="wide-only"/> }
        {step_title(step)}
      </li>
    }
  </ol>
}

pub view StageBadge(stage: Stage) {
  match stage {
    :nominating => <span class="badge">"Nominations open"</span>
    :voting => <span class="badge primary">"Voting open"</span>
    :provisional => <span class="badge warning">"Provisional result"</span>
    :final => <span class="badge success">"Final result"</span>
    :not_counted => <span class="badge danger">"Not counted"</span>
  }
}
