// Scenes on the data that earlier builds saved. The tests that use each say what's in it.
import server/scenarios { move_clock }
import ./fixtures { march }
import ./main { play }

// Each is the last build before that feature. Its scenes go on this long after 09:00 on March 1.
pub table OldBuild   | resumes_after: Duration {
  before_handicaps   | 168h
  before_lists       | 170h
  before_tidy_names  | 168h
  before_move_counts | 144h
}

const before_handicaps = embed "../test/before_handicaps/"
const before_lists = embed "../test/before_lists/"
const before_tidy_names = embed "../test/before_tidy_names/"
const before_move_counts = embed "../test/before_move_counts/"

fn files_of(build: OldBuild) -> [(Str, [u8])] {
  match build {
    :before_handicaps => before_handicaps
    :before_lists => before_lists
    :before_tidy_names => before_tidy_names
    :before_move_counts => before_move_counts
  }
}

pub fn play_on_old_data(build: OldBuild, scene: fn()) {
  [("state.0", log), ("state.1", other_log)] = files_of(build) else never
  play(files: [("data/state.0", log), ("data/state.1", other_log)], () => {
    // The data was saved in a scene, and every scene numbers its calls alike. So unless the clock
    // moves well on, this one's would be taken for repeats of the old ones.
    move_clock(build.resumes_after)
    scene()
  })
}

expect made_at("0668a13e0ee9a0fdd31f2397ee614831") == time.parse("2027-03-01T09:00:00.452Z")

test "a move is read in the words that earlier builds posted" {
  text = "Mull v Skye was moved by agreement to the week of March 8, 2027."
  move = Notice { at: Moment.epoch(), author: "", text }
  expect moves_on([move, Notice { ..move, text: "Mull v Skye was reopened." }]) == [move]
  expect is_move_of(move, "Mull", "Skye") and not is_move_of(move, "Skye", "Mull")
  expect is_move_to(move, march(8)) and not is_move_to(move, march(1))
}
