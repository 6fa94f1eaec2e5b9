// Scenes on the data that earlier builds saved. The tests that use each say what's in it.
import server/scenarios { move_clock }
import ./main { play }

// Each is the last build before that feature. Its scenes go on this long after 09:00 on March 1.
pub table OldBuild   | resumes_after: Duration {
  before_handicaps   | 168h
  before_lists       | 170h
  before_tidy_names  | 168h
  before_move_counts | 144h
}

const before_handicaps = embed "../test/before_handicaps/"
const before_lists = embed "../test/before_lists/"
const before_tidy_names = embed "../test/before_tidy_names/"
const before_move_counts = embed "../test/before_move_counts/"

fn files_of(build: OldBuild) -> [(Str, [u8])] {
  match build {
    :before_handicaps => before_handicaps
    :before_lists => before_lists
    :before_tidy_names => before_tidy_names
    :before_move_counts => before_move_counts
  }
}

pub fn play_on_old_data(build: OldBuild, scene: fn()) {
  [("state.0", log), ("state.1", other_log)] = files_of(build) else never
  play(files: [("data/state.0", log), ("data/state.1", other_log)], () => {
    // The data was saved in a scene, and every scene numbers its calls alike. So unless the clock
    // moves well on, this one's would be taken for repeats of the old ones.
    move_clock(build.resumes_after)
    scene()
  })
}
