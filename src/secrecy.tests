import server/scenarios { served_routes }
import ./main { play }

fn served_exports() -> List<Text> {
  served_routes().filter_map(((_, path)) => path.strip_prefix("/_calls/").map(it => Text(it)))
}

test "the proof covers just the exports that closing.stet serves" with scenarios {
  play(() => {
    file = "closing/"
    covered = Export.all.map(it => Text(it.route))
    expect served_exports().filter(it => it.starts_with(file)).sorted()
      == covered.filter(it => it.starts_with(file)).sorted()
  })
}
