// The count, office by office.
import locale
import ../../src/nominations { Slate }
import ../../src/results { Results }
import ./race_card { RaceCard }

pub view Counts(results: Results, slate: Slate) {
  <p class="muted counted">
    "{results.ballots.with_noun("ballot", "ballots")}, counted on {locale.date_time(results.latest.at)}."
  </p>
  for position, race in results.latest.races key position {
    <RaceCard position={position} race={race} ballots={results.ballots} slate={slate}/>
  }
}
