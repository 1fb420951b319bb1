// Who holds each office, by the latest count and by any by-elections that are final.
import avatar { Avatar }
import icons { Icon }
import locale
import ../../share/answering { hours_to_answer }
import ../../share/name_order
import ../../share/names { Name }
import ../../src/by_elections { Winner }
import ../../src/elections { Office }
import ../../src/nominations { Slate }
import ../../src/results { Answer, Results }
import ./candidates { name_of }
import ./layout { Isolated, SeatsBadge }

data Holder { key id: Text, name: Name, answer: Answer, is_by_elected: Bool = false }

pub view Committee(
  offices: List<Office>,
  results: Results,
  slate: Slate,
  by_elected: List<Winner>,
) {
  <ol class="committee" aria-label="Elected">
    for position, office in offices {
      holders =
        holders_of(position, results, slate, by_elected.filter(it => it.office == office.id))
      if office.seats == 1 {
        <OneSeat office={office} holders={holders}/>
      } else {
        <SeveralSeats office={office} holders={holders}/>
      }
    }
  </ol>
  <p class="muted">
    if not results.answers.any(answers => answers.any(answer => answer is :awaited(_))) {
      "No winner is left to answer, so this result is final."
    } else {
      "This result is provisional until every winner has accepted, or has kept their seat by not answering in {hours_to_answer} hours."
    }
  </p>
}

// Gives the count's own holders and the by-elections' winners together, in order of name.
fn holders_of(race: Size, results: Results, slate: Slate, by_elected: [Winner]) -> List<Holder> {
  var holders = List<Holder>()
  for i, id in results.latest.races[race].holders {
    holders.push(Holder { id, name: name_of(slate, id), answer: results.answers[race][i] })
  }

  for winner in by_elected {
    Winner { id, name, answer, .. } = winner
    holders.push(Holder { id, name: name.value, answer, is_by_elected: true })
  }

  holders.sorted_by(holder => name_order.sort_key(holder.name.plain))
}

view OneSeat(office: Office, holders: List<Holder>) {
  <li class="card" class.vacant={holders.is_empty()}>
    <span class="title"><Isolated text={office.title}/></span>
    if holders.first() is some(holder) {
      <Avatar class="portrait" name={holder.name.plain}/>
      <NameAndAnswer holder={holder}/>
    } else {
      <span class="portrait"><Icon name={icons.armchair}/></span>
      <span class="holder">"Vacant"</span>
    }
  </li>
}

view SeveralSeats(office: Office, holders: List<Holder>) {
  live vacancies = office.seats - holders.size

  <li class="card several">
    <div class="row">
      <span class="title"><Isolated text={office.title}/></span><SeatsBadge seats={office.seats}/>
    </div>
    <ul>
      for holder in holders {
        <li>
          <Avatar class="portrait" name={holder.name.plain}/>
          <div><NameAndAnswer holder={holder}/></div>
        </li>
      }
      if @vacancies > 0 {
        <li class="vacant">
          <span class="portrait"><Icon name={icons.armchair}/></span>
          <span class="holder">"{@vacancies.with_noun("seat", "seats")} vacant"</span>
        </li>
      }
    </ul>
  </li>
}

view NameAndAnswer(holder: Holder) {
  <span class="holder"><Isolated text={holder.name.shown}/></span>
  if holder.is_by_elected { <span class="badge">"By-election"</span> }
  match holder.answer {
    :awaited(until) => {
      <span class="badge warning">"Yet to answer"</span>
      <small class="muted limit">"Has until {locale.date_time(until)}"</small>
    }
    :accepted => <span class="badge success">"Accepted"</span>
    :kept => <span class="badge success">"Kept, with no answer"</span>
  }
}
