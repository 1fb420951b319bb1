// The count, office by office, with a tab for each recount.
import locale
import widgets/tabs
import ../../src/nominations { Slate }
import ../../src/results { CountResult, Results }
import ./candidates { name_of }
import ./layout { Isolated }
import ./race_card { RaceCard }

pub view Counts(results: Results, slate: Slate) {
  // None follows the latest count, as new ones come.
  var earlier_choice: Int? = none
  live counts = results.earlier + [results.latest]
  live newest = results.earlier.size
  live shown: Int = @earlier_choice else @newest

  <tabs.Tabs
    id="counts"
    aria-label="Counts"
    items={List.filled_by(@counts.size, number => Int(number))}
    selected={@shown}
    on.select={@earlier_choice = if value < @newest { value } else { none }}
  >
    view label(number) {
      if number == 0 { "First count" } else { "Recount {number}" }
    }
  </tabs.Tabs>
  <tabs.Panel id="counts" class="stack">
    count = @counts[@shown]
    <p class="muted counted">
      "{results.ballots.with_noun("ballot", "ballots")}, counted on {locale.date_time(count.at)}. "
      if @shown < @newest { <span class="badge warning">"Replaced by a recount"</span> }
    </p>
    if @shown > 0 {
      <Changes previous={@counts[@shown - 1]} count={count} slate={slate}/>
    }
    for position, race in count.races key position {
      <RaceCard position={position} race={race} ballots={results.ballots} slate={slate}/>
    }
  </tabs.Panel>
}

view Changes(previous: CountResult, count: CountResult, slate: Slate) {
  seat = count.cause else return

  <div class="card stack featured changes">
    <h3>
      <Isolated text={name_of(slate, seat.member).shown}/>
      " declined "
      <Isolated text={count.races[seat.race].office}/>
    </h3>
    <ul>
      for position, race in count.races key position {
        was = previous.races[position].holders
        if was != race.holders {
          <li>
            <Isolated text={race.office}/> ": "
            <Names names={difference(slate, was, race.holders)}/> " → "
            <b><Names names={difference(slate, race.holders, was)}/></b>
          </li>
        }
      }
    </ul>
  </div>
}

view Names(names: List<Text>) {
  for i, name in names key i {
    if i > 0 { ", " }
    <Isolated text={name}/>
  }
}

// Names the holders and the vacancies that an office has in one count, and not in the other.
fn difference(slate: Slate, holders: [Text], others: [Text]) -> List<Text> {
  var names =
    holders.filter(member => not others.has(member)).map(member => name_of(slate, member).shown)
  for _ in holders.size..others.size { names.push("vacant") }
  names
}
