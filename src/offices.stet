// An officer lists an election's offices. One can't be renamed, since people may have stood for it.
import calls { Edit, Seen }
import server/backend { Staff, Tx }
import ./access
import ./lookalikes { title_key }
import ./paper { NumberOfSeats }
import ./state { Office, State, Title }
import ./specs/stage_spec

export mutation add(
  officer: Staff,
  edit db: State,
  edit tx: Tx,
  id: Text,
  title: Title,
  seats: NumberOfSeats = 1,
) {
  var election = access.election_to_list_offices_in(db, officer, id)
  if election.offices.any(office => title_key(office.title) == title_key(title)) {
    fail calls.invalid("That office is already listed.", field: "title")
  }

  election.offices.push(Office { id: tx.new_id(), title, seats })
  db.elections.put(id, election)
}

export mutation set_seats(
  officer: Staff,
  edit db: State,
  id: Text,
  office_id: Text,
  change: Edit<NumberOfSeats>,
) -> NumberOfSeats {
  // The nominations stay as they were, and so do the ids that they go by.
  claim identical(db.nominations, (old db).nominations)
  claim if succeeds {
    stage_spec.is_nominating(old db, id)
      and ((old db).elections.row(id), db.elections.row(id)) is (some(was), some(saved))
      and saved.offices.map(office => office.id) == was.offices.map(office => office.id)
      and any office in saved.offices { office.id == office_id and office.seats == result }
  }

  var election = access.election_to_list_offices_in(db, officer, id)
  position = election.offices.find_where(office => office.id == office_id)
    else fail calls.invalid("That office has been removed from the election.")
  seats = change.over(election.offices[position].seats)
  election.offices[position].seats = seats
  db.elections.put(id, election)
  seats
}

export mutation remove(officer: Staff, edit db: State, id: Text, office_id: Text) {
  var election = access.election_to_list_offices_in(db, officer, id)
  election.offices.retain(office => office.id != office_id)
  db.elections.put(id, election)
}

// `order` has every office's id, with the most senior first. `seen` is the order that it was made
// from, so a move that arrives late can't undo another officer's.
export mutation reorder(
  officer: Staff,
  edit db: State,
  id: Text,
  seen: Seen<List<Text>>,
  order: List<Text>,
) {
  var election = access.election_to_list_offices_in(db, officer, id)
  listed = election.offices.map(office => office.id)
  message = "Someone has just changed the offices. Check them, and try again."
  seen.check_unchanged(listed, message: message)
  if order.sorted() != listed.sorted() { fail calls.invalid(message) }

  election.offices.sort_by(office => order.find(office.id) else panic("the order has every office"))
  db.elections.put(id, election)
}
