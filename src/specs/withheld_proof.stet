// Proves that what's sent of a count doesn't depend on its withheld seats. Nothing calls this. It's
// a part of results.stet, so that the functions that it's about can stay private.
part of results

import ./result_spec { differ_only_where_withheld }

// Two counts are shown alike if they differ only in their withheld seats' figures and order.
pub fn withheld_seats_change_nothing(
  published: Paper,
  one: Count,
  other: Count,
  race: Size,
  ballots: Int,
) -> Bool {
  require race < one.races.size, race < published.races.size
  proved require differ_only_where_withheld(one, other)
  claim result

  these = one.races[race].rounds
  those = other.races[race].rounds
  prove rounds_to_show(these) == rounds_to_show(those)
  prove identical(these[..rounds_to_show(these)], those[..rounds_to_show(those)])
  prove every member: Text {
    one.races[..race].find_where(it => it.elects(member))
      == other.races[..race].find_where(it => it.elects(member))
  }

  prove every member: Text {
    identical(absence_of(member, published, one, race), absence_of(member, published, other, race))
  }

  prove absences(published, one, race) == absences(published, other, race)
  race_result(published, one, race, ballots) == race_result(published, other, race, ballots)
}
