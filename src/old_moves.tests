import time
import server/scenarios { anonymous, kill, start }
import ./account { signed_in }
import ./fixtures { march }
import ./matches { terms_of }
import ./moving
import ./old_data { play_on_old_data }
import ./state { Fixture, Notice }
import ./teams { Team, scores_seen_by, sheet_seen_by, signed_in_team }

with scenarios

fn may_sign(club: Team, match_id: Str) -> Bool { sheet_seen_by(club.witness, match_id).may_sign }

// The last build before moves were counted saved this data. On March 1, the first club in
// each match handed in a 500.
// - Mull v Skye was then moved to March 8 and back, and Mull was renamed.
// - Unst v Yell never moved.
// - Coll v Jura had already been moved, from March 8.
// - Barra v Islay was then moved to March 8.
test "an old sheet stays with its witness, unless its match may have moved since it was handed in" {
  (index, name, is_kept) =
    each((0, "mull", false), (1, "unst", true), (2, "coll", true), (3, "barra", false))
  play_on_old_data(:before_move_counts, () => {
    fixture = copy anonymous().send(Server.matches.list(none))[index]
    (id, club) = (fixture.id, signed_in_team(fixture.first.club.id, name))
    if fixture.week != march(1) {
      signed_in("secretary").send(Server.moving.set_week(terms_of(id), march(1)))
    }

    expect may_sign(club, id) == is_kept and scores_seen_by(club.captain, id) == [500]
    signing = club.signing(id)
    if not is_kept {
      expect club.witness.send(signing) fails e and e.message.starts_with("The match has moved.")
      club.hand_in_edited(id, _ => {})
    }

    // A later start takes no sheet back.
    kill()
    start([])
    club.witness.send(signing)
    expect sheet_seen_by(club.captain, id).signed is not none
  })
}

// Returns whether Mull v Skye, in the week of March 15, is taken to have come back to it. Each
// notice has the day of March on which it was posted.
fn is_moved_back(board: [(Int, Str)]) -> Bool {
  var db = state.empty_state()
  for name in ["Mull", "Skye"] {
    db.clubs.put(name, state.Club { name, island: name, color: :red })
  }

  fixture = Fixture { season_id: "", first: "Mull", second: "Skye", round: :bray, week: march(15) }
  db.fixtures.put("0668a13e0ee9a0fdd31f2397ee614831", fixture)  // This id is from March 1.
  for i, (day, text) in board {
    at = time.parse("{march(day)}T12:00:00Z") else never
    db.notices.put(i + 1, Notice { at, author: "", text })
  }

  not matches_moved_back(db).is_empty()
}

test "it takes two of a match's own moves, once its week has begun, to bring an old sheet back" {
  away = "Mull v Skye was moved by agreement to the week of March 22, 2027."
  back = "Mull v Skye was moved by the secretary to the week of March 15, 2027."
  expect is_moved_back([(15, away), (16, back)])
  expect not is_moved_back([(13, away), (16, back)])
  expect not is_moved_back([(15, away), (16, away)])
  expect not is_moved_back([(15, away.replace("Skye", "Yell")), (16, back)])
  expect is_moved_back([
    (15, away.replace("Skye", "Sky")),
    (15, "Sky is now called Skie."),
    (15, "Skie is now called Skye."),
    (16, back),
  ])
}
