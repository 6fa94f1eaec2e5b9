import time
import server/scenarios { anonymous, kill, start }
import ./account { signed_in }
import ./fixtures { add_match, march }
import ./matches { terms_of }
import ./old_data { play_on_old_data }
import ./rulings
import ./seasons
import ./squad_lists { listed_in }
import ./squads
import ./teams { signed_in_team, usual_archers }

with scenarios

fn mulls_list(others: [Text]) -> List<Text> { (usual_archers("Mull") + others).sorted() }

// The last build before the lists saved this data. Each club's first five archers were
// added before any match was set.
// - On March 1, Mull added Bo on its page, and Ann on a sheet whose match opened. Yell added Cal on
//   a sheet, and that match was then moved to the week of March 22.
// - On March 8, Mull added Zed on that week's sheet, which it signed, and then Dot on its page.
//   Skye hasn't signed.
test "an old archer is listed, unless they could have been added on a sheet that's still sealed" {
  play_on_old_data(:before_lists, () => {
    [_, sealed, moved] = anonymous().send(Server.matches.list(none)) else never
    expect listed_in(sealed.id) == mulls_list(["Ann", "Bo"])
    expect moved.week == march(22) and listed_in(moved.id) == usual_archers("Yell")

    // One who is added now is listed, and a later start holds nobody else back.
    (mull, skye) =
      (signed_in_team(sealed.first.club.id, "Mull"), signed_in_team(sealed.second.club.id, "Skye"))
    mull.captain.send(Server.squads.add(mull.id, "Eve"))
    kill()
    start([])
    expect listed_in(sealed.id) == mulls_list(["Ann", "Bo", "Eve"])

    season = (anonymous().send(Server.seasons.list(none)).shown else never).id
    signed_in("secretary").send(Server.rulings.remove(terms_of(moved.id)))
    expect listed_in(add_match(season, moved.first.club.id, skye.id, march(22)))
      == usual_archers("Yell")

    skye.shoot_and_sign_by_name(sealed.id, "Dee 480")
    expect listed_in(add_match(season, mull.id, skye.id, march(15)))
      == mulls_list(["Ann", "Bo", "Dot", "Eve", "Zed"])
  })
}

test "a sheet can't be older than its match, or than the Sunday before its week in UTC" {
  id = "0668a13e0ee9a0fdd31f2397ee614831"
  fixture = Fixture { season_id: "", first: "a", second: "b", round: :bray, week: march(1) }
  expect earliest_save(id, fixture, []) == old_data.made_at(id)
  expect earliest_save(id, Fixture { ..fixture, week: march(8) }, [])
    == time.parse("2027-03-07T00:00:00Z")
}
