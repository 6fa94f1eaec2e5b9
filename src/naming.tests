import calls { Edit }
import test_tabs { css }
import server/scenarios { anonymous }
import ./account { signed_in }
import ./clubs { Badge, ClubDetails, add_club }
import ./fixtures { add_match, march }
import ./main { play }
import ./matches { public_page }
import ./notices { newest_notice }
import ./old_data { play_on_old_data }
import ./posts { holder }
import ./seasons { add_season }
import ./sheets { Newcomer }
import ./squad_lists { listed_in }
import ./squads
import ./state
import ./teams { Team, add_team, archer_id, paper_seen_by, signed_in_team }

with scenarios

// Returns who met whom and the first club's points, and then those of its archers who also shot.
fn met_in(match_id: Str) -> List<Text> {
  compared = (public_page(match_id).opened else panic("it hasn't opened")).comparison
  compared.duels.map(it => "{it.first.name} v {it.second.name}: {it.first_points}")
    + compared.first_reserves.map(it => copy it.name)
}

fn names_on_sheet(team: Team, match_id: Str) -> List<Text> {
  paper_seen_by(team.witness, match_id).value.cards.map(it => copy it.name)
}

fn club_names() -> List<Text> {
  anonymous().send(Server.clubs.list()).map(it => copy it.name)
}

test "a stray space doesn't take a duel from a clubmate" {
  (zed, are_newcomers) = (each(" Zed", "\u{a0}Zed"), each(false, true))
  play(() => {
    names: List<Text> = [zed, "Bo  Young", "Bo Adams", "Ann"]
    mull = add_team("Mull", archers: if are_newcomers { [] } else { names })
    skye = add_team("Skye", archers: ["Dee", "Ed"])
    id = add_match(add_season("Spring"), mull.id, skye.id, march(1))
    if are_newcomers {
      mull.hand_in_edited(id, it => {
        it.shot_on = march(1)
        for row, name in names { it.newcomers.push(Newcomer { row, name, score: 500 }) }
      })
    } else {
      expect listed_in(id) == ["Ann", "Bo Adams", "Bo Young", "Zed"]
      mull.hand_in(id, [500, 500, 500, 500])
    }

    mull.sign(id)
    skye.shoot_and_sign(id, [490, 480])
    expect met_in(id) == ["Ann v Dee: 2", "Bo Adams v Ed: 2", "Bo Young", "Zed"]
  })
}

test "a line break in a name is saved as a space, and a space doesn't put a club first" {
  play(() => {
    club = add_team("Skye", archers: ["Al\nBo"])
    expect club.captain.send(Server.squads.list(club.id))[0].name == "Al Bo"
    for name in ["Al\nBo", " Unst"] { _ = add_club(name) }
    expect club_names() == ["Al Bo", "Skye", "Unst"]
    expect newest_notice() == "Unst joined the league."
  })
}

table Space   | text: Str {
  plain       | " "
  no_break    | "\u{a0}"
  thin        | "\u{2009}"
  ideographic | "\u{3000}"
  tab         | "\t"
  line_feed   | "\n"
  windows     | "\r\n"
  separator   | "\u{2028}"
}

type Gap = List<Space> where it.size <= 3
data Spacing { before: Gap, between: Space, more: Gap, after: Gap }

fn Spacing.spell(self, first: Str, last: Str) -> state.Name {
  [before, more, after] =
    [@before, @more, @after].map(gap => gap.map(it => it.text).join("")) else never
  "{before}{first}{@between.text}{more}{last}{after}"
}

test "however a name is spaced, and wherever it's typed, it's saved as if it were typed plainly" (
  spacing: Spacing,
) {
  set_time_limit(2m)
  play(() => {
    (mull, secretary) = (add_team("Mull", archers: ["Bo Bell", "Cy"]), signed_in("secretary"))
    added = add_club(spacing.spell("Bo", "Adams"))
    cy = ClubDetails { name: "Cy", island: "Cy" }
    renaming = Edit.of(cy, ClubDetails { ..cy, name: spacing.spell("Bo", "Young") })
    expect secretary.send(Server.clubs.update(add_club("Cy"), renaming)).name == "Bo Young"
    expect newest_notice() == "Cy is now called Bo Young."
    expect club_names() == ["Bo Adams", "Bo Young", "Mull"]

    cy_id = archer_id(mull, "Cy")
    change = Edit.of(cy.name, spacing.spell("Bo", "Young"))
    expect mull.captain.send(Server.squads.rename(mull.id, cy_id, change)) == "Bo Young"
    mull.captain.send(Server.squads.add(mull.id, spacing.spell("Bo", "Adams")))
    id = add_match(add_season("Spring"), mull.id, added, march(1))
    mull.hand_in(id, [500, 500, 500])
    newcomer = Newcomer { row: 1, name: spacing.spell("Bo", "Munro"), score: 500 }
    mull.hand_in_edited(id, it => it.newcomers.push(newcomer))
    expect names_on_sheet(mull, id) == ["Bo Adams", "Bo Bell", "Bo Munro", "Bo Young"]
  })
}

test "a space that has no width doesn't move a name either" {
  play(() => {
    mull = add_team("Mull", archers: ["Zed", "\u{200b}Bo", "\u{200b} Cy \u{feff}", "Ann"])
    expect mull.captain.send(Server.squads.list(mull.id)).map(it => copy it.name)
      == ["Ann", "\u{200b}Bo", "Cy", "Zed"]
  })
}

// ## Names that were saved with stray spaces

// The last build that kept them saved this data. Both matches are in the week of March 1.
// - Mull's "Ann" and " Zed" shot 500 and Skye's Dee 490, and that match opened.
// - " Unst" handed in 500 for each of its five archers, and Yell signed Ed's 490.
fn play_on_old_names(scene: fn(matches.Match, matches.Match)) {
  play_on_old_data(:before_tidy_names, () => {
    [opened, sealed] = anonymous().send(Server.matches.list(none)) else never
    scene(opened, sealed)
  })
}

test "an old result and its notices stand, and the next match has the names in order" {
  play_on_old_names((opened, _) => {
    expect met_in(opened.id) == [" Zed v Dee: 2", "Ann"]
    board = anonymous().send(Server.notices.list(none)).notices.map(it => copy it.text)
    expect board.has(" Unst joined the league.")
    expect board.has("mull-captain is now a captain of Mull.")

    (mull, skye) =
      (signed_in_team(opened.first.club.id, "Mull"), signed_in_team(opened.second.club.id, "Skye"))
    id = add_match(public_page(opened.id).season.id, mull.id, skye.id, march(8))
    expect listed_in(id) == ["Ann", " Zed"]
    mull.shoot_and_sign(id, [500, 500])
    skye.shoot_and_sign(id, [490])
    expect met_in(id) == ["Ann v Dee: 2", " Zed"]
    expect met_in(opened.id) == [" Zed v Dee: 2", "Ann"]
  })
}

const unst_as_saved: List<Text> = ["\u{a0}Una", "Al\nZo", "Al Bo", "Bo  Young", "Bo Adams"]
const unst_in_order: List<Text> = ["Al Bo", "Al\nZo", "Bo Adams", "Bo  Young", "\u{a0}Una"]

test "an old sheet keeps its order until it's saved again, though the lists beside it don't" {
  is_saved_again = each(false, true)
  play_on_old_names((_, sealed) => {
    unst = signed_in_team(sealed.first.club.id, "Unst")
    expect listed_in(sealed.id) == unst_in_order
    expect unst.captain.send(Server.squads.list(unst.id)).map(it => copy it.name) == unst_in_order
    if is_saved_again {
      unst.hand_in_edited(sealed.id, _ => {})
    }

    unst.sign(sealed.id)
    order = if is_saved_again { unst_in_order } else { unst_as_saved }
    expect met_in(sealed.id) == ["{order[0]} v Ed: 2"] + order[1..]
  })
}

test "each list of clubs or archers sorts old names as if they had no stray spaces" with test_tabs {
  set_time_limit(2m)
  play_on_old_names((_, sealed) => {
    unst = signed_in_team(sealed.first.club.id, "Unst")
    unst.sign(sealed.id)
    clubs: List<Text> = ["Mull", "Skye", "Unst", "Yell"]
    tab = signed_in("secretary").open_tab("/clubs")
    expect tab.texts(css(".club-card h2")) == clubs
    tab.visit("/")
    tab.click(css("th button", text: "Club"))
    expect tab.texts(css(".league-table .club-link")) == clubs

    tab.visit("/archers")
    tab.click(css("th button", text: "Archer"))
    expect tab.texts(css("tbody td:first-child"))
      == ["Al Bo", "Al Zo", "Ann", "Bo Adams", "Bo Young", "Dee", "Ed", "Una", "Zed"]
    tab.click(css("th button", text: "Club"))
    expect Set.of(tab.texts(css("tbody .club-link"))).keys() == clubs

    tab.visit("/people")
    tab.click(css("th button", text: "Club"))
    expect tab.texts(css("tbody td", showing: "(captain)")) == clubs.map(it => "{it} (captain)")
  })
}

test "an old name can be kept or changed, and losing its stray space isn't news" {
  play_on_old_names((opened, sealed) => {
    mull = signed_in_team(opened.first.club.id, "Mull")
    zed = archer_id(mull, " Zed")
    mull.captain.send(Server.squads.set_retired(mull.id, zed, true))
    expect mull.captain.send(Server.squads.rename(mull.id, zed, Edit.of(" Zed", " Zed"))) == "Zed"

    Badge { id, name, island, color } = sealed.first.club
    secretary = signed_in("secretary")
    secretary.send(Server.posts.set(holder(secretary, id, "unst-witness"), :member))
    expect newest_notice() == "unst-witness is now a member of Unst."
    was = ClubDetails { name, island, color }
    recoloring = Edit.of(was, ClubDetails { ..was, color: :red })
    expect secretary.send(Server.clubs.update(id, recoloring)).name == "Unst"
    expect newest_notice() == "unst-witness is now a member of Unst."
  })
}
