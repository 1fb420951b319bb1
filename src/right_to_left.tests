// Names and titles that are written from right to left.
import test_tabs { css }
import server/scenarios
import ./club { Club, new_members, open_voting, stand }
import ./main { play }
import ./seats

const sarah = "שרה כהן"
const david = "דוד לוי"

test "a recount's arrow points at the new holder, whichever way the names are written"
    with scenarios, test_tabs {
  play(() => {
    office = each("Chair", "יושב ראש")
    (club, members) = (Club.electing([office]), new_members([sarah, david]))
    for member in members { stand(member, club.id, [0]) }
    open_voting(club.officer, club.id)
    for voter in [copy club.ann, copy club.bo, copy club.cy] {
      club.vote(voter, ["{sarah}, {david}"])
    }

    club.close()
    for member in members { member.send(Server.seats.decline(club.id, 0)) }
    tab = club.open_tab(club.ann)
    expect tab.texts(css(".changes li, .changes b")) == ["{office}: {david} → vacant", "vacant"]
    vacant = tab.bounding_box(css(".changes b"))
    tab.click("Recount 1")
    expect tab.texts(css(".changes li, .changes b")) == ["{office}: {sarah} → {david}", david]

    // The two names are about as wide, so David should start about where "vacant" did.
    expect (tab.bounding_box(css(".changes b")).x - vacant.x).abs() < vacant.width / 2.0
  })
}
