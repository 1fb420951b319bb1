// Who holds each office, by the latest count.
import avatar { Avatar }
import icons { Icon }
import locale
import ../../share/answering { hours_to_answer }
import ../../src/nominations { Slate }
import ../../src/results { Answer, RaceResult, Results }
import ./candidates { name_of }
import ./layout { SeatsBadge }

pub view Committee(results: Results, slate: Slate) {
  <ol class="committee" aria-label="Elected">
    for position, race in results.latest.races key position {
      if race.seats == 1 {
        <OneSeat race={race} answers={results.answers[position]} slate={slate}/>
      } else {
        <SeveralSeats race={race} answers={results.answers[position]} slate={slate}/>
      }
    }
  </ol>
  <p class="muted">
    if not results.answers.any(answers => answers.any(answer => answer is :awaited(_))) {
      "No winner is left to answer, so this result is final."
    } else {
      "This result is provisional until every winner has accepted, or has kept their seat by not answering in {hours_to_answer} hours."
    }
  </p>
}

view OneSeat(race: RaceResult, answers: List<Answer>, slate: Slate) {
  <li class="card" class.vacant={race.holders.is_empty()}>
    <span class="title">{race.office}</span>
    if (race.holders.first(), answers.first()) is (some(holder), some(answer)) {
      <Avatar class="portrait" name={name_of(slate, holder)}/>
      <span class="holder">{name_of(slate, holder)}</span>
      <AnswerBadge answer={answer}/>
    } else {
      <span class="portrait"><Icon name={icons.armchair}/></span>
      <span class="holder">"Vacant"</span>
    }
  </li>
}

view SeveralSeats(race: RaceResult, answers: List<Answer>, slate: Slate) {
  live vacancies = race.seats - race.holders.size

  <li class="card several">
    <div class="row"><span class="title">{race.office}</span><SeatsBadge seats={race.seats}/></div>
    <ul>
      for i, holder in race.holders key holder {
        <li>
          <Avatar class="portrait" name={name_of(slate, holder)}/>
          <div>
            <span class="holder">{name_of(slate, holder)}</span>
            <AnswerBadge answer={answers[i]}/>
          </div>
        </li>
      }
      if @vacancies > 0 {
        <li class="vacant">
          <span class="portrait"><Icon name={icons.armchair}/></span>
          <span class="holder">"{@vacancies.with_noun("seat", "seats")} vacant"</span>
        </li>
      }
    </ul>
  </li>
}

view AnswerBadge(answer: Answer) {
  match answer {
    :awaited(until) => {
      <span class="badge warning">"Yet to answer"</span>
      <small class="muted limit">"Has until {locale.date_time(until)}"</small>
    }
    :accepted => <span class="badge success">"Accepted"</span>
    :kept => <span class="badge success">"Kept, with no answer"</span>
  }
}
