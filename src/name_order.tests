// Wherever people are in order of name, accents make no difference.
import test_tabs { css, open_blank_tab }
import server/scenarios { TestClient }
import ../share/name_order { sort_key }
import ./main { play }
import ./offices
import ./seats
import ./helpers/accounts { new_members, new_officer, sign_in_by_form }
import ./helpers/club { Club, call_election, open_voting, stand }
import ./helpers/pages { shown }

// Nobody else is a member, apart from Ada and Olive.
fn with_accented_names(seats: Int) -> (Club, List<TestClient>) {
  officer = new_officer()
  id = call_election(officer, [])
  officer.send(Server.offices.add(id, "Trustee", seats))
  members = new_members(["Zoe Young", "Émile Roux", "Óscar Díaz", "Fay", "Åsa Berg", "Łukasz"])
  (Club { id, officer, ann: members[0], bo: members[1], cy: members[2] }, members)
}

test "the candidates, the ballot, the roll and the list of people disregard accents"
    with scenarios, test_tabs {
  play(() => {
    (club, members) = with_accented_names(1)
    for member in members { stand(member, club.id, [0]) }
    standing: List<Text> = ["Åsa Berg", "Émile Roux", "Fay", "Łukasz", "Óscar Díaz", "Zoe Young"]
    expect shown(club, ".candidates .name") == standing

    open_voting(club.officer, club.id)
    expect club.ann.open_tab("/elections/{club.id}/ballot").texts(css(".choice")) == standing
    expect shown(club, ".roll li")
      == ["Ada", "Åsa Berg", "Émile Roux", "Fay", "Łukasz", "Olive", "Óscar Díaz", "Zoe Young"]

    // Swedish has Å after Z, but there's one rule for all languages.
    office = open_blank_tab()
    office.set_language("sv")
    office.visit("/people")
    sign_in_by_form(office, "Olive", "a-password")
    expect office.texts(css("td .name")).filter(name => standing.has(name)) == standing
  })
}

test "withheld winners and the committee disregard accents, with a by-election's winner too"
    with scenarios, test_tabs {
  play(() => {
    (club, members) = with_accented_names(5)
    for member in members[..4] { stand(member, club.id, [0]) }
    open_voting(club.officer, club.id)
    for voter in members[..2] { club.vote(voter, ["Fay, Zoe Young, Óscar Díaz, Émile Roux"]) }
    club.vote(members[2], ["Zoe Young"])
    club.close()
    expect shown(club, ".score .name")[..2] == ["Fay", "Zoe Young"]
    expect shown(club, ".votes") == ["2 votes", "1 vote", "0 votes", "0 votes"]
    expect shown(club, ".withheld .name") == ["Émile Roux", "Óscar Díaz", "Zoe Young"]
    for member in members[..4] { member.send(Server.seats.accept(club.id, 0)) }

    by = club.call_by_election()
    stand(members[5], by.id, [0])
    open_voting(by.officer, by.id)
    for voter in members[..3] { by.vote(voter, ["Łukasz"]) }
    by.close()
    members[5].send(Server.seats.accept(by.id, 0))
    expect shown(club, ".holder") == ["Émile Roux", "Fay", "Łukasz", "Óscar Díaz", "Zoe Young"]
  })
}

test "a letter goes with its plain one, however its accent is drawn or was typed" {
  for name in ["Øya", "ǾYA", "O\u{301}ya", " Ọya", "Öya"] {
    expect sort_key(name) == sort_key("oya")
  }

  expect sort_key("Đặng İpek Ħal") == sort_key("Dang Ipek Hal")
  expect sort_key("Άννα") == sort_key("αννα")
}
