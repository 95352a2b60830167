// Runs a scene on the files that an earlier release saved. Each store_before_….tests does that with
// the folder beside it, which can't be made again, so don't edit those folders.
import server/scenarios { wait }
import ./account { signed_in }
import ./group { Group }
import ./home
import ./main { play_on }

// `saved` is an embedded folder, in which the five friends have a game with this title.
pub fn play_saved_game(saved: [(Str, [u8])], title: Str, scene: fn(Group)) {
  paths = saved.map(((name, _)) => "data/{name}")
  play_on(List.filled_by(saved.size, i => (paths[i][..], saved[i].1)), () => {
    // Every scene numbers its calls alike, so wait until the server has forgotten that one's.
    wait(168h, jumps: 10)
    ann = signed_in("Ann")
    games = ann.send(Server.home.my_games(none)).games
    id = games.first_where(it => it.title == title)?.id else panic("that game was saved")
    (bo, cy, di, ed) = (signed_in("Bo"), signed_in("Cy"), signed_in("Di"), signed_in("Ed"))
    scene(Group { id, ann, bo, cy, di, ed })
  })
}
