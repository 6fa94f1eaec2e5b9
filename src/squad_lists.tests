import calls { Edit }
import test_tabs { BrowserTab, css, open_tab }
import server/scenarios { anonymous, kill, move_clock, start, wait }
import ./account { signed_in }
import ./fixtures { add_match, march }
import ./main { play }
import ./matches { public_page, terms_of }
import ./moving
import ./pars { par_on_form }
import ./rulings
import ./seasons { add_season }
import ./squads
import ./state { Name }
import ./teams { Rivals, Team, add_team, archer_id, mull_against_skye, rivals, usual_archers }

with scenarios

// Returns the names in the first club's list.
pub fn listed_in(match_id: Str) -> List<Text> {
  lists = anonymous().send(Server.squad_lists.of_match(match_id)) else panic("it has no lists")
  lists.first.archers.map(it => copy it.name)
}

fn rename(team: Team, was: Name, now: Name) {
  _ = team.captain.send(Server.squads.rename(team.id, archer_id(team, was), Edit.of(was, now)))
}

fn set_retired(team: Team, name: Str, is_retired: Bool) {
  team.captain.send(Server.squads.set_retired(team.id, archer_id(team, name), is_retired))
}

// Returns each club's name, and then what's under it.
fn shown(tab: BrowserTab) -> Text {
  tab.texts(css(".squad-lists h3, .squad-lists li, .squad-lists .sides p")).join(", ")
}

test "everyone sees both squads, and what a captain does to one shows at once" with test_tabs {
  set_time_limit(2m)
  play(() => {
    (mull, skye) = (
      add_team("Mull", archers: ["Fay", "Cal", "Émile", "ann", "Bo"]),
      add_team("Skye", archers: []),
    )
    set_retired(mull, "Bo", true)
    address = "/matches/{add_match(add_season("Spring"), mull.id, skye.id, march(8))}"
    visitor = open_tab(address)
    expect shown(visitor) == "Mull, ann, Cal, Émile, Fay, Skye, No archers yet."
    expect visitor.count(css(".squad-lists a")) == 0
    expect not visitor.screen().lower_ascii().contains("par")

    mull.captain.send(Server.squads.add(mull.id, "Dot"))
    rename(mull, "Cal", "Gil")
    set_retired(mull, "Bo", false)
    set_retired(mull, "Fay", true)
    wait(5s)
    now = "Mull, ann, Bo, Dot, Émile, Gil, Skye, No archers yet."
    expect shown(visitor) == now
    for other in [copy skye.captain, signed_in("secretary")] {
      tab = other.open_tab(address)
      expect shown(tab) == now and tab.count(css(".squad-lists button")) == 0
      gil = archer_id(mull, "Gil")
      expect other.send(Server.squads.rename(mull.id, gil, Edit.of("Gil", "Cal"))) fails e
        and e.kind is :forbidden
      expect other.send(Server.squads.set_retired(mull.id, gil, true)) fails e
        and e.kind is :forbidden
    }
  })
}

test "the lists go with a ruling or a result, and return if the ruling is taken back"
    with test_tabs {
  set_time_limit(2m)
  play(() => {
    (mull, skye) = (add_team("Mull", archers: ["Ann", "Bo"]), add_team("Skye", archers: ["Dee"]))
    id = add_match(add_season("Spring"), mull.id, skye.id, march(1))
    (tab, secretary) = (open_tab("/matches/{id}"), signed_in("secretary"))
    both = "Mull, Ann, Bo, Skye, Dee"
    expect shown(tab) == both
    secretary.send(Server.rulings.call_off(terms_of(id), "Storm"))
    expect shown_soon(tab) == ""
    secretary.send(Server.rulings.reopen(terms_of(id)))
    expect shown_soon(tab) == both
    mull.shoot_and_sign_by_name(id, "Ann 500")
    expect shown_soon(tab) == both and tab.count(css(".squad-lists a")) == 0
    move_clock(168h)
    secretary.send(Server.rulings.give_walkover(terms_of(id), "No sheet"))
    expect shown_soon(tab) == ""
    secretary.send(Server.rulings.reopen(terms_of(id)))
    expect shown_soon(tab) == both
    skye.shoot_and_sign_by_name(id, "Dee 480")
    expect shown_soon(tab) == "" and tab.texts(css(".duels .name")) == ["Ann", "Dee"]
  })
}

fn shown_soon(tab: BrowserTab) -> Text {
  wait(5s)
  shown(tab)
}

test "the lists go below a club's own sheet" with test_tabs {
  play(() => {
    (id, mull, _) = mull_against_skye()
    tab = mull.captain.open_tab("/matches/{id}")
    expect tab.texts(css(".own-sheet h2, .squad-lists h2")) == ["Your club's sheet", "The squads"]
  })
}

// ## Pars

const may_change = "Pars can still change before this week begins."

// Cal shoots 550 on a WA 18, and then Ann 400. On March 15 she shoots 460, in a match that Skye has
// yet to sign. This returns that match, and the next week's.
fn three_weeks() -> (Rivals, Text, Text) {
  (mull, skye) =
    (add_team("Mull", archers: ["Ann", "Bo", "Cal"]), add_team("Skye", archers: ["Dee"]))
  var league = Rivals { mull, skye, season: add_season("Spring", :handicap), monday: march(1) }
  league.meet("Cal 550", "Dee 500", round: :wa_18)
  league.next_week()
  league.meet("Ann 400", "Dee 480")
  league.next_week()
  late = league.add_match()
  league.mull.shoot_and_sign_by_name(late, "Ann 460")
  next = add_match(league.season, league.mull.id, league.skye.id, march(22))
  (league, late, next)
}

fn with_anns_par(par: Int) -> Text {
  "Mull, Ann Par {par}, Bo No par yet, Cal No par yet, Skye, Dee Par 480"
}

test "a listed par can change until the week begins, and is the one that the match uses"
    with test_tabs {
  set_time_limit(2m)
  play(() => {
    (league, late, id) = three_weeks()
    tab = open_tab("/matches/{id}")
    expect shown(tab) == with_anns_par(400) and tab.is_visible(may_change)
    expect tab.texts(css(".squad-lists a")) == ["Ann", "Cal", "Dee"]
    move_clock(48h)
    league.skye.shoot_and_sign_by_name(late, "Dee 470")
    expect shown_soon(tab) == with_anns_par(460) and tab.is_visible(may_change)
    move_clock(120h)
    tab.reload()
    expect shown(tab) == with_anns_par(460) and not tab.is_visible(may_change)

    league.mull.shoot_and_sign_by_name(id, "Ann 450, Bo 1")
    league.skye.shoot_and_sign_by_name(id, "Dee 500")
    tab.reload()
    expect tab.texts(css(".working")) == ["Shot 450 Par 460 Head start 20", "Shot 500 Par 480"]
  })
}

test "a listed par is that of the match's week, and follows an archer who is renamed"
    with test_tabs {
  set_time_limit(2m)
  play(() => {
    (league, late, id) = three_weeks()
    move_clock(168h)
    league.skye.shoot_and_sign_by_name(late, "Dee 470")
    tab = open_tab("/matches/{id}")
    expect shown(tab) == with_anns_par(400) and not tab.is_visible(may_change)
    expect par_on_form(league.mull, id, "Ann") == 400
    tab.click("Ann")
    anns_page = tab.address()
    expect tab.is_visible("Par 460")
    tab.back()

    signed_in("secretary").send(Server.moving.set_week(terms_of(id), march(29)))
    expect shown_soon(tab) == with_anns_par(460) and tab.is_visible(may_change)
    rename(league.mull, "Ann", "Una")
    expect shown_soon(tab) == "Mull, Bo No par yet, Cal No par yet, Una Par 460, Skye, Dee Par 480"
    tab.click("Una")
    expect tab.address() == anns_page
    tab.back()
    tab.click("Dee")
    expect tab.texts(css("hgroup > *")) == ["Dee", "Skye"]
  })
}

test "a level match is sent no pars, and a change to a squad changes no result" with test_tabs {
  play(() => {
    var league = rivals()
    league.meet("Ann 400", "Dee 480")
    league.next_week()
    played = league.meet("Ann 450", "Dee 500")
    league.next_week()
    league.season = add_season("Summer")
    (tab, page) = (open_tab("/matches/{league.add_match()}"), public_page(played))
    expect tab.texts(css(".squad-lists a")) == ["Ann", "Dee"] and tab.count(css(".par")) == 0
    expect not tab.received_text().contains(`"par":4`)

    rename(league.mull, "Ann", "Una")
    set_retired(league.skye, "Dee", true)
    league.mull.captain.send(Server.squads.add(league.mull.id, "Ann"))
    expect public_page(played) == page
    tab.reload()
    expect tab.texts(css(".squad-lists a")) == ["Una"]
  })
}

// ## A sheet's newcomers

test "a club whose archers were all added on a sealed sheet has nobody to list" with test_tabs {
  play(() => {
    (mull, skye) = (add_team("Mull", archers: []), add_team("Skye", archers: []))
    id = add_match(add_season("Spring"), mull.id, skye.id, march(1))
    mull.shoot_and_sign_by_name(id, "Ailsa 500")
    tab = skye.captain.open_tab("/matches/{id}")
    expect shown(tab) == "Mull, No archers yet., Skye, No archers yet."
    expect not tab.received_text().contains("Ailsa")
  })
}

test "a sheet's newcomer is listed once its match opens, even if they were taken off it" {
  play(() => {
    var league = rivals()
    (mull, sealed) = (copy league.mull, league.add_match())
    mull.captain.send(Server.squads.add(mull.id, "Bo"))
    mull.hand_in_by_name(sealed, "Bo 500, Yann 400, Zed 300")
    without_newcomers = [Text("Bo")] + usual_archers("Mull")
    expect listed_in(sealed) == without_newcomers
    mull.hand_in_edited(sealed, it => it.lines[it.lines.size - 1].score = none)
    mull.shoot_and_sign_by_name(sealed, "Bo 510")
    league.next_week()
    next = league.add_match()
    expect listed_in(sealed) == without_newcomers and listed_in(next) == without_newcomers
    league.skye.shoot_and_sign_by_name(sealed, "Dee 480")
    expect listed_in(next) == without_newcomers + ["Yann", "Zed"]
  })
}

type Fate = renamed | brought_back | taken_off | restarted | moved | called_off | walkover | removed

test "whatever becomes of a sealed sheet, its newcomer isn't listed until they've an opened score" {
  set_time_limit(2m)
  fate = each(Fate.all)
  play(() => {
    var league = rivals()
    sealed = league.add_match()
    league.mull.hand_in_by_name(sealed, "Zed 300")
    league.next_week()
    (mull, next, secretary) = (copy league.mull, league.add_match(), signed_in("secretary"))
    match fate {
      :renamed => rename(mull, "Zed", "Zoe")
      :brought_back => for is_retired in [true, false] { set_retired(mull, "Zed", is_retired) }
      :taken_off => mull.hand_in(sealed, [500])
      :restarted => {
        kill()
        start([])
      }
      :moved => secretary.send(Server.moving.set_week(terms_of(sealed), march(22)))
      :called_off => secretary.send(Server.rulings.call_off(terms_of(sealed), "Storm"))
      :walkover => {
        mull.shoot_and_sign_by_name(sealed, "Zed 300")
        secretary.send(Server.rulings.give_walkover(terms_of(sealed), "No sheet"))
      }
      :removed => secretary.send(Server.rulings.remove(terms_of(sealed)))
    }

    name = if fate is :renamed { "Zoe" } else { "Zed" }
    mull.shoot_and_sign_by_name(next, "{name} 310")
    expect listed_in(next) == usual_archers("Mull")
    league.skye.shoot_and_sign_by_name(next, "Dee 480")
    league.next_week()
    expect listed_in(league.add_match()) == usual_archers("Mull") + [name]
  })
}
