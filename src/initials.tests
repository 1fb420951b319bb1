// The circle beside a name has its initials.
import test_tabs { css }
import server/scenarios
import ./club { Club, new_members, open_voting, stand }
import ./main { play }
import ./offices

test "a namesake's number isn't among their initials" with scenarios, test_tabs {
  play(() => {
    (club, members) = (Club.electing([]), new_members(["Sam", "Sam", "Sam Lee", "Sam Lee"]))
    club.officer.send(Server.offices.add(club.id, "Trustee", 4))
    for member in members { stand(member, club.id, [0]) }
    names: List<Text> = ["Sam (1)", "Sam (2)", "Sam Lee (1)", "Sam Lee (2)"]
    initials: List<Text> = ["S", "S", "SL", "SL"]
    before = club.open_tab(club.ann)
    expect before.texts(css(".candidates .name")) == names
    expect before.texts(css(".candidates .avatar")) == initials

    open_voting(club.officer, club.id)
    for voter in members { club.vote(voter, [names.join(", ")]) }
    club.close()
    after = club.open_tab(club.ann)
    expect after.texts(css(".holder")) == names and after.texts(css(".portrait")) == initials
    after.click(css("summary", showing: "Seat 1"))
    expect after.texts(css(".score .name")).sorted() == names
    expect after.texts(css(".score .avatar")).sorted() == initials
  })
}
