// Runs a scene on data that an older release saved, which is in older_releases/.
import server/scenarios { wait }
import ../elections
import ../main { play_on }
import ./accounts { signed_in }
import ./club { Club }

// Starts the server on saved files. The scene gets their elections, oldest first.
pub fn play_saved(files: [(Str, [u8])], scene: fn([Club])) {
  paths: List<Text> = files.map(((name, _)) => "data/{name}")
  play_on(List.filled_by(files.size, i => (paths[i][..], files[i].1[..])), () => {
    // Every scene sends the same idempotency keys, and the server remembers them for a day.
    wait(48h)
    (officer, ann, bo, cy) =
      (signed_in("Olive"), signed_in("Ann"), signed_in("Bo"), signed_in("Cy"))
    clubs =
      ann.send(Server.elections.list()).map(it => Club { id: it.election.id, officer, ann, bo, cy })
    scene(clubs.reversed())
  })
}
