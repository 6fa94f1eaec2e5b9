import calls { Edit }
import server/scenarios { anonymous, kill, start }
import ./account { signed_in }
import ./main { play }
import ./matches { terms_of }
import ./moving
import ./pars { archer_id, hand_in, rivals, sign }
import ./rulings
import ./sheets { Team }
import ./squads
import ./state { Name }

with scenarios

// Returns the first club's names, apart from the five that every test's team begins with.
pub fn others_listed(match_id: Str) -> List<Text> {
  lists = anonymous().send(Server.squad_lists.of_match(match_id)) else panic("it has no lists")
  lists.first.archers.map(it => copy it.name).filter(name => not name.contains(" "))
}

fn rename(team: Team, was: Name, now: Name) {
  _ = team.captain.send(Server.squads.rename(team.id, archer_id(team, was), Edit.of(was, now)))
}

fn set_retired(team: Team, name: Str, is_retired: Bool) {
  team.captain.send(Server.squads.set_retired(team.id, archer_id(team, name), is_retired))
}

// ## A sheet's newcomers

test "a sheet's newcomer is listed once its match opens, even if they were taken off it" {
  play(() => {
    var league = rivals()
    (mull, sealed) = (copy league.mull, league.add_match())
    mull.captain.send(Server.squads.add(mull.id, "Bo"))
    hand_in(mull, sealed, "Bo 500, Yann 400, Zed 300")
    expect others_listed(sealed) == ["Bo"]
    mull.hand_in_edited(sealed, it => it.lines[it.lines.size - 1].score = none)
    sign(mull, sealed, "Bo 510")
    league.next_week()
    next = league.add_match()
    expect others_listed(sealed) == ["Bo"] and others_listed(next) == ["Bo"]
    sign(league.skye, sealed, "Dee 480")
    expect others_listed(next) == ["Bo", "Yann", "Zed"]
  })
}

type Fate = renamed | brought_back | taken_off | restarted | moved | called_off | walkover | removed

test "whatever becomes of a sealed sheet, its newcomer isn't listed until they've an opened score" {
  set_time_limit(2m)
  fate = each(Fate.all)
  play(() => {
    var league = rivals()
    sealed = league.add_match()
    hand_in(league.mull, sealed, "Zed 300")
    league.next_week()
    (mull, next, secretary) = (copy league.mull, league.add_match(), signed_in("secretary"))
    match fate {
      :renamed => rename(mull, "Zed", "Zoe")
      :brought_back => for is_retired in [true, false] { set_retired(mull, "Zed", is_retired) }
      :taken_off => mull.hand_in(sealed, [500])
      :restarted => {
        kill()
        start([])
      }
      :moved => secretary.send(Server.moving.set_week(terms_of(sealed), fixtures.march(22)))
      :called_off => secretary.send(Server.rulings.call_off(terms_of(sealed), "Storm"))
      :walkover => {
        sign(mull, sealed, "Zed 300")
        secretary.send(Server.rulings.give_walkover(terms_of(sealed), "No sheet"))
      }
      :removed => secretary.send(Server.rulings.remove(terms_of(sealed)))
    }

    name = if fate is :renamed { "Zoe" } else { "Zed" }
    sign(mull, next, "{name} 310")
    expect others_listed(next).is_empty()
    sign(league.skye, next, "Dee 480")
    league.next_week()
    expect others_listed(league.add_match()) == [name]
  })
}
