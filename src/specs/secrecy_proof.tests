import server/scenarios { served_routes }
import ../main { play }

fn served_exports() -> List<Text> {
  served_routes().filter_map(((_, path)) => path.strip_prefix("/_calls/").map(it => Text(it)))
}

// The claims in main.stet keep every other file's exports away from the ballots, but can't tell one
// export in these files from another.
test "the proof covers each export of the files that can open or seal a ballot" with scenarios {
  play(() => {
    file = each("ballots/", "closing/", "seats/")
    covered = Export.all.map(it => Text(it.route))
    expect served_exports().filter(it => it.starts_with(file)).sorted()
      == covered.filter(it => it.starts_with(file)).sorted()
  })
}
