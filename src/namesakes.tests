import calls { Edit }
import test_tabs { css, open_tab }
import server/scenarios { anonymous, move_clock }
import ./account { signed_in }
import ./clubs { ClubDetails, add_club }
import ./fixtures { add_match, add_season, march }
import ./main { play }
import ./matches { public_page }
import ./notices { newest_notice }
import ./old_squads { team }
import ./sheets { Newcomer, Team, paper_seen_by }
import ./signing
import ./squad_lists { team_of }
import ./squads
import ./state

with scenarios

// Returns who met whom and the first club's points, and then those of its archers who also shot.
fn met_in(match_id: Str) -> List<Text> {
  compared = (public_page(match_id).opened else panic("it hasn't opened")).comparison
  compared.duels.map(it => "{it.first.name} v {it.second.name}: {it.first_points}")
    + compared.first_reserves.map(it => copy it.name)
}

fn listed_in(match_id: Str) -> List<Text> {
  lists = anonymous().send(Server.squad_lists.of_match(match_id)) else panic("it has no lists")
  lists.first.archers.map(it => copy it.name)
}

fn club_names() -> List<Text> {
  anonymous().send(Server.clubs.list()).map(it => copy it.name)
}

test "a stray space doesn't take a duel from a clubmate" {
  (zed, are_newcomers) = (each(" Zed", "\u{a0}Zed"), each(false, true))
  play(() => {
    names: List<state.Name> = [zed, "Bo  Young", "Bo Adams", "Ann"]
    mull = team_of("Mull", if are_newcomers { [] } else { names })
    skye = team_of("Skye", ["Dee", "Ed"])
    id = add_match(add_season("Spring"), mull.id, skye.id, march(1))
    if are_newcomers {
      mull.hand_in_edited(id, it => {
        it.shot_on = march(1)
        for row, name in names { it.newcomers.push(Newcomer { row, name, score: 500 }) }
      })
    } else {
      expect listed_in(id) == ["Ann", "Bo Adams", "Bo Young", "Zed"]
      mull.hand_in(id, [500, 500, 500, 500])
    }

    mull.witness.send(Server.signing.sign(paper_seen_by(mull.witness, id)))
    skye.shoot_and_sign(id, [490, 480])
    expect met_in(id) == ["Ann v Dee: 2", "Bo Adams v Ed: 2", "Bo Young", "Zed"]
  })
}

test "a line break in a name is saved as a space, and a space doesn't put a club first" {
  play(() => {
    club = team_of("Skye", ["Al\nBo"])
    expect club.captain.send(Server.squads.list(club.id))[0].name == "Al Bo"
    for name in ["Al\nBo", " Unst"] { _ = add_club(name) }
    expect club_names() == ["Al Bo", "Skye", "Unst"]
    expect newest_notice() == "Unst joined the league."
  })
}

// ## Names that were saved with stray spaces

// The last build that kept them saved these, in a scene. Both matches are in the week of March 1.
// - Mull's "Ann" and " Zed" shot 500 and Skye's Dee 490, and that match opened.
// - " Unst" handed in 500 for each of its five archers, and Yell signed Ed's 490.
const old_log: [u8] = embed "../test/before_tidy_names/state.0"
const old_other_log: [u8] = embed "../test/before_tidy_names/state.1"

fn on_old_data(scene: fn(matches.Match, matches.Match)) {
  play(files: [("data/state.0", old_log), ("data/state.1", old_other_log)], () => {
    move_clock(1h)
    [opened, sealed] = anonymous().send(Server.matches.list(none)) else never
    scene(opened, sealed)
  })
}

test "an old result and its notices stand, and the next match has the names in order" {
  on_old_data((opened, _) => {
    expect met_in(opened.id) == [" Zed v Dee: 2", "Ann"]
    board = anonymous().send(Server.notices.list(none)).notices.map(it => copy it.text)
    expect board.has(" Unst joined the league.")
    expect board.has("mull-captain is now a captain of Mull.")

    move_clock(168h)
    (mull, skye) = (team(opened.first.club.id, "mull"), team(opened.second.club.id, "skye"))
    id = add_match(public_page(opened.id).season.id, mull.id, skye.id, march(8))
    expect listed_in(id) == ["Ann", " Zed"]
    mull.shoot_and_sign(id, [500, 500])
    skye.shoot_and_sign(id, [490])
    expect met_in(id) == ["Ann v Dee: 2", " Zed"]
    expect met_in(opened.id) == [" Zed v Dee: 2", "Ann"]
  })
}
