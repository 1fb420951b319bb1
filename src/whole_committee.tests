// Runs a generated election and its by-elections through the real server, beside a clerk who keeps
// the committee on paper. whole_election.tests checks the counts, so the clerk takes those as read.
import test_tabs
import server/scenarios { kill, move_clock, start }
import ./by_elections
import ./elections
import ./main { play }
import ./nominations
import ./offices
import ./seats
import ./helpers/accounts { new_member, signed_in }
import ./helpers/club { Club, open_voting }
import ./helpers/pages { committee }

// They join in another order, so that their ids aren't in order of name.
table Person | called: Str {
  abe        | "Abe"
  ann        | "Ann"
  bea        | "Bea"
  bo         | "Bo"
  cy         | "Cy"
}

const titles: List<Text> = ["Chair", "Trustee", "Steward"]

type FewSeats = Int where 1 <= it <= 3
type Position = Size where it < 3
type Tries = List<(Person, Position)> where it.size <= 5
type Ending = accepted | kept | not_counted | deleted

// Each of `declining` declines once, if they have a seat when their turn comes.
data Turn { standing: Tries, declining: List<Person>, ending: Ending }
type Turns = List<Turn> where it.size <= 3

data Entry { person: Person, office: Text, marks: Text }
type Clerk { seats: [FewSeats; 3], held: List<Entry> = [], declined: List<(Person, Text)> = [] }

fn Clerk.vacant(self, office: Position) -> Int {
  @seats[office] - @held.count(it => it.office == titles[office])
}

fn Clerk.vacancies(self) -> List<Text> {
  var lines = List<Text>()
  for office in 0..3 {
    if @vacant(office) > 0 { lines.push("{titles[office]} {@vacant(office)}") }
  }

  lines
}

fn Clerk.committee(self) -> Text {
  var lines = List<Text>()
  for office in 0..3 {
    lines.push(titles[office])
    for entry in @held.filter(it => it.office == titles[office]).sorted_by(it => it.person.called) {
      lines.push("{entry.person.called} / {entry.marks}")
    }

    if @vacant(office) == 0 { continue }
    count = @vacant(office).with_noun("seat", "seats")
    lines.push(if @seats[office] == 1 { "Vacant" } else { "{count} vacant" })
  }

  lines.join(" / ")
}

test "the committee agrees with a clerk's, through any by-elections" (
  sizes: [FewSeats; 3],
  founder: (Person, Position),
  declining: List<Person>,
  turns: Turns,
) with scenarios, test_tabs {
  set_time_limit(5m)
  play(() => {
    var first = Club.electing([]), clerk = Clerk { seats: sizes }
    for name in ["Bea", "Abe"] { _ = new_member(name) }
    for office, title in titles {
      first.officer.send(Server.offices.add(first.id, title, sizes[office]))
    }

    run(first, edit clerk, Turn { standing: [founder], declining, ending: :accepted }, "")
    for turn in turns {
      first = first.signed_in_again()
      if clerk.vacancies().is_empty() {
        expect first.officer.post_call(Server.by_elections.call(first.id)).status() == 400
        return
      }

      by = first.call_by_election()
      expect by.seats() == clerk.vacancies()
      run(by, edit clerk, turn, "By-election / ")
      kill()
      start([])
      expect committee(first.signed_in_again()) == clerk.committee()
    }
  })
}

fn run(club: Club, edit clerk: Clerk, turn: Turn, mark: Str) {
  listed = club.summary().offices
  var is_anyone_standing = false
  for (person, position) in turn.standing {
    office = listed[position % listed.size]
    may_stand = not clerk.held.any(it => it.person == person)
      and not clerk.declined.has((person, office.title))
    call = Server.nominations.set_standing(club.id, office.id, true)
    expect signed_in(person.called).post_call(call).status() == if may_stand { 200 } else { 403 }
    if may_stand { is_anyone_standing = true }
  }

  if turn.ending is :deleted or not is_anyone_standing {
    return club.officer.send(Server.elections.delete(club.id))
  }

  open_voting(club.officer, club.id)
  club.cast_two_blanks()
  if turn.ending is :not_counted { return club.close() }
  club.vote(club.ann, List.filled(listed.size, ""[..]))
  club.close()
  for person in Person.all.filter(it => turn.declining.has(it)) {
    race = seat_of(club, person) else continue
    signed_in(person.called).send(Server.seats.decline(club.id, race))
    clerk.declined.push((person, listed[race].title))
  }

  answer = if turn.ending is :kept { "Kept, with no answer" } else { "Accepted" }
  for person in Person.all {
    race = seat_of(club, person) else continue
    if turn.ending is :accepted {
      signed_in(person.called).send(Server.seats.accept(club.id, race))
    }

    clerk.held.push(Entry { person, office: listed[race].title, marks: "{mark}{answer}" })
  }

  if turn.ending is :kept { move_clock(168h) }
  for office in 0..3 { expect clerk.vacant(office) >= 0 }
  expect Set.of(clerk.held.map(it => it.person)).size == clerk.held.size
}

fn seat_of(club: Club, person: Person) -> Size? {
  club.winners().find_where(names => names.split_text(", ").list().has(person.called))
}
