import test_tabs { open_tab }
import server/scenarios
import server/scenarios { move_clock }
import ./account { signed_in }
import ./fixtures { march }
import ./league { rows_in, shoot_two_weeks }
import ./main { play }
import ./matches { public_page }
import ./sheets { mull_against_skye }

with scenarios

test "each archer's duels and average come from opened matches alone" with test_tabs {
  play(() => {
    tab = open_tab("/archers")
    expect tab.is_visible("Archers are listed once one of their matches has opened.")
    _ = shoot_two_weeks()
    tab.reload()
    expect rows_in(tab, ".archers") == [
      "Mull 1 Mull 2 1 0 1 2 90.9% 91.8%",
      "Yell 1 Yell 2 1 0 1 2 85.9% 90.2%",
      "Mull 2 Mull 2 1 0 0 2 85.8% 88.3%",
      "Unst 1 Unst 2 1 0 0 1 83.3% 83.3%",
      "Yell 2 Yell 2 1 0 0 1 68.3% 68.3%",
      "Mull 3 Mull 1 0 1 0 1 85.3% 85.3%",
      "Skye 3 Skye 1 0 1 0 1 85.3% 85.3%",
      "Skye 1 Skye 0 0 0 1 1 86.8% 86.8%",
      "Skye 2 Skye 0 0 0 1 1 86.7% 86.7%",
      "Mull 4 Mull 0 0 0 0 1 80.0% 80.0%",
      "Unst 2 Unst 0 0 0 1 1 66.7% 66.7%",
    ]
  })
}

test "an average weighs each round by its maximum, and a reserve is listed with their own club"
    with test_tabs {
  play(() => {
    (id, mull, skye) = mull_against_skye()
    mull.shoot_and_sign(id, [540])
    skye.shoot_and_sign(id, [300, 150])
    move_clock(168h)
    adding = Server.fixtures.add(public_page(id).season.id, mull.id, skye.id, :bray, march(8))
    bray = signed_in("secretary").send(adding)
    mull.shoot_and_sign(bray, [180])
    skye.shoot_and_sign(bray, [240])
    expect rows_in(open_tab("/archers"), ".archers") == [
      "Mull 1 Mull 2 1 0 1 2 80.0% 90.0%",
      "Skye 1 Skye 2 1 0 1 2 60.0% 80.0%",
      "Skye 2 Skye 0 0 0 0 1 25.0% 25.0%",
    ]
  })
}
