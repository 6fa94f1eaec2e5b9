import test_tabs { css }
import server/scenarios
import ./account { signed_in }
import ./clubs { add_club }
import ./fixtures { add_match, march }
import ./main { play }
import ./posts { appointed, let_in }
import ./seasons { add_season }
import ./teams { add_team, archer_id, sheet_seen_by }

with scenarios

test "a captain adds, renames and retires archers, and a member only looks" with test_tabs {
  play(() => {
    mull = add_club("Mull")
    captain = appointed("ann", mull, :captain)
    tab = captain.open_tab("/clubs/{mull}")
    expect tab.is_visible("There's nobody in the squad yet.")
    for name in ["Morag", "Calum", "Ishbel", "morag "] {
      tab.type("New archer", name)
      tab.click("Add to squad")
    }

    expect tab.is_visible("Morag is already in the squad. For a namesake, add an initial.")
    tab.click("Rename Morag")
    tab.type("Archer's name", "Ishbel")
    tab.click("Save")
    expect tab.has_text(css(".squad"), "Ishbel is already in the squad.")
    tab.type("Archer's name", "Ailsa")
    tab.click("Save")
    tab.click("Retire Calum")

    member = let_in(captain, "bo", mull, :member).open_tab("/clubs/{mull}")
    expect member.texts(css(".squad .name")) == ["Ailsa", "Ishbel", "Calum"]
    expect member.count(css(".squad .badge")) == 1 and member.count(css(".squad button")) == 0
  })
}

test "only its own captain changes a squad, and only the club sees it" {
  play(() => {
    (mull, skye) = (add_club("Mull"), add_club("Skye"))
    captain = appointed("ann", mull, :captain)
    captain.send(Server.squads.add(mull, "Morag"))
    morag = copy captain.send(Server.squads.list(mull))[0].id
    outsiders = [appointed("cy", skye, :captain), signed_in("secretary")]
    for other in outsiders {
      expect other.send(Server.squads.list(mull)) fails e and e.kind is :forbidden
    }

    for other in outsiders[..] + [let_in(captain, "bo", mull, :witness)] {
      expect other.send(Server.squads.add(mull, "Calum")) fails e and e.kind is :forbidden
      expect other.send(Server.squads.set_retired(mull, morag, true)) fails e
        and e.kind is :forbidden
      renaming = Server.squads.rename(mull, morag, Edit.of("Morag", "Calum"))
      expect other.send(renaming) fails e and e.kind is :forbidden
    }
  })
}

test "nobody can take a retired archer's name, and a sheet that tries to saves nothing" {
  play(() => {
    mull = add_team("Mull", archers: ["Ann", "Bo"])
    id = add_match(add_season("Spring"), mull.id, add_club("Skye"), march(1))
    (captain, bo) = (copy mull.captain, archer_id(mull, "Bo"))
    captain.send(Server.squads.set_retired(mull.id, archer_id(mull, "Ann"), true))
    refusal = "Ann has retired. You can bring them back on the club's page."
    expect captain.send(Server.squads.add(mull.id, "ann")) fails e and e.message == refusal
    expect captain.send(Server.squads.rename(mull.id, bo, Edit.of("Bo", "ann"))) fails e
      and e.message == refusal
    expect mull.hand_in_by_name(id, "Cy 400, ann 500") fails e and e.message == refusal
    expect sheet_seen_by(captain, id).paper is none

    expect captain.send(Server.squads.rename(mull.id, bo, Edit.of("Bo", "BO"))) == "BO"
    expect captain.send(Server.squads.list(mull.id)).map(it => copy it.name) == ["Ann", "BO"]
  })
}

// Returns ways to write "Eòin Bàn" that a reader would take for the same name.
fn lookalikes() -> List<Text> {
  var spellings: List<Text> = ["EÒIN BÀN", "Eo\u{300}in Ba\u{300}n", "Eo\u{ad}\u{300}in Bàn"]
  for gap in [" ", "  ", "\t", "\n", "\u{a0}", "\u{2009}", " \u{200b} ", "\u{2060} "] {
    for tail in ["", " ", "\u{200b}", " \u{feff}"] { spellings.push("{tail}Eòin{gap}Bàn{tail}") }
  }

  spellings
}

test "no two archers, clubs or seasons have names that read the same" {
  play(() => {
    (club, _) = (add_club("Eòin Bàn"), add_season("Eòin Bàn"))
    captain = appointed("ann", club, :captain)
    for name in ["Eòin Bàn", "Torquil"] { captain.send(Server.squads.add(club, name)) }
    torquil = copy captain.send(Server.squads.list(club))[1]
    for name in lookalikes() {
      renaming = Server.squads.rename(club, torquil.id, Edit.of(torquil.name, name))
      expect captain.send(renaming) fails e and e.message.contains("already in the squad")
      expect captain.send(Server.squads.add(club, name)) fails e
        and e.message.contains("already in the squad")
      expect add_club(name) fails e and e.message.contains("already a club")
      expect add_season(name) fails e and e.message.contains("already a season")
    }

    // These read differently.
    for name in ["Eoin Ban", "EòinBàn", "Eòin Bàn M"] {
      captain.send(Server.squads.add(club, name))
      _ = (add_club(name), add_season(name))
    }
  })
}
