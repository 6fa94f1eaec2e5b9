import test_tabs { css }
import server/scenarios
import ./account { signed_in }
import ./clubs { add_club }
import ./main { play }
import ./posts { appointed }

with scenarios

test "a captain adds, renames and retires archers, and a member only looks" with test_tabs {
  play(() => {
    mull = add_club("Mull")
    tab = appointed("ann", mull, :captain).open_tab("/clubs/{mull}")
    expect tab.is_visible("There's nobody in the squad yet.")
    for name in ["Morag", "Calum", "Ishbel", "morag "] {
      tab.type("New archer", name)
      tab.click("Add to squad")
    }

    expect tab.is_visible("Morag is already in the squad. For a namesake, add an initial.")
    tab.click("Rename Morag")
    tab.type("Archer's name", "Ishbel")
    tab.click("Save")
    expect tab.has_text(css(".squad"), "Ishbel is already in the squad.")
    tab.type("Archer's name", "Ailsa")
    tab.click("Save")
    tab.click("Retire Calum")

    member = appointed("bo", mull, :member).open_tab("/clubs/{mull}")
    expect member.texts(css(".squad .name")) == ["Ailsa", "Ishbel", "Calum"]
    expect member.count(css(".squad .badge")) == 1 and member.count(css(".squad button")) == 0
  })
}

test "only its own captain changes a squad, and only the club sees it" {
  play(() => {
    (mull, skye) = (add_club("Mull"), add_club("Skye"))
    captain = appointed("ann", mull, :captain)
    captain.send(Server.squads.add(mull, "Morag"))
    morag = copy captain.send(Server.squads.list(mull))[0].id
    outsiders = [appointed("cy", skye, :captain), signed_in("secretary")]
    for other in outsiders {
      expect other.send(Server.squads.list(mull)) fails e and e.kind is :forbidden
    }

    for other in outsiders[..] + [appointed("bo", mull, :witness)] {
      expect other.send(Server.squads.add(mull, "Calum")) fails e and e.kind is :forbidden
      expect other.send(Server.squads.set_retired(mull, morag, true)) fails e
        and e.kind is :forbidden
      renaming = Server.squads.rename(mull, morag, Edit.of("Morag", "Calum"))
      expect other.send(renaming) fails e and e.kind is :forbidden
    }
  })
}
