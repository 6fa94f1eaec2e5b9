import time { Date }
import server/scenarios { Reply, checkpoint, move_clock, stored_rows, wait }
import server/two_worlds
import ./access { all_try, confirming_the_witness, outsiders_of }
import ./account { signed_in }
import ./archers
import ./duels { Score }
import ./fixtures { add_match, march }
import ./main { play }
import ./matches { public_page, terms_of }
import ./moving
import ./posts { holder, let_in }
import ./rulings
import ./seasons { add_season }
import ./sheets { Entries, Newcomer }
import ./signing
import ./squad_lists
import ./squads
import ./teams { Team, add_team, mull_against_skye, paper_seen_by }

with scenarios

// All that a captain can put on a sheet. `day` counts from the match's Monday.
data Shoot { day: Int, scores: List<Score>, newcomers: List<Text>, remarks: Text }

const calm = Shoot { day: 0, scores: [510, 480], newcomers: ["Ailsa"], remarks: "Dead calm" }
const windy = Shoot { day: 1, scores: [90], newcomers: ["Brodie", "Calum"], remarks: "A gale" }

fn Shoot.fill_in(self, edit entries: Entries, week: Date) {
  entries.shot_on = week.plus_days(@day)
  entries.remarks = @remarks
  for i, score in @scores { entries.lines[i].score = score }
  for row, name in @newcomers {
    entries.newcomers.push(Newcomer { row, name: "{name} of {week}", score: 400 + @day })
  }
}

// Hands in a sheet for each match, and has the last sent back.
fn hand_in_all(team: Team, match_ids: [Text], shoot: Shoot) -> Reply {
  for id in match_ids {
    week = public_page(id).summary.week
    team.hand_in_edited(id, it => shoot.fill_in(edit it, week))
  }

  last = paper_seen_by(team.witness, match_ids.last() else never)
  team.witness.post_call(Server.signing.send_back(last, "Was it really {shoot.remarks}?"))
}

// Mull's five sheets differ in every way between the two worlds.
test "nobody outside a club can tell what's on its sheets, whatever becomes of the matches" {
  set_time_limit(30m)
  two_worlds.run(play, worlds => {
    (mull, skye, season) = (add_team("Mull"), add_team("Skye"), add_season("Spring"))
    ids = [1, 8, 15, 29, 22].map(day => add_match(season, mull.id, skye.id, march(day)))
    [moved, won, lost, called_off, overdue] = ids else never
    (secretary, leaver) =
      (signed_in("secretary"), let_in(mull.captain, "leaver", mull.id, :captain))
    mull.captain.send(Server.posts.remove(holder(mull.captain, mull.id, "leaver")))
    outsiders = outsiders_of(mull, skye) + [leaver]
    squad = mull.captain.send(Server.squads.list(mull.id))
    move_clock(29 * 24h)
    _ = worlds.secretly_either(
      owner: mull.captain,
      outsiders,
      () => hand_in_all(mull, ids, calm),
      () => hand_in_all(mull, ids, windy),
    )

    for id in [won[..], called_off[..]] { mull.sign(id) }

    skye.shoot_and_sign(lost, [500])
    for id in [won[..], lost[..]] {
      secretary.send(Server.rulings.give_walkover(terms_of(id), "No sheet"))
    }

    // two_worlds can't make up these calls' arguments, so each outsider sends them here.
    secretary.send(Server.rulings.call_off(terms_of(called_off), "Storm"))
    all_try(outsiders, Server.rulings.reopen(terms_of(called_off)))
    secretary.send(Server.rulings.call_off(terms_of(called_off), "Another storm"))
    april = march(29).plus_days(7) else never
    all_try(outsiders, Server.moving.set_week(terms_of(moved), april))
    mull.captain.send(Server.moving.propose(terms_of(moved), march(29)))
    all_try(outsiders, Server.moving.accept(terms_of(moved)))
    all_try(outsiders, Server.moving.propose(terms_of(moved), april))
    all_try(outsiders, confirming_the_witness(mull))

    // The second archer has a score in one world alone.
    for outsider in outsiders {
      _ = outsider.post_call(Server.archers.one(mull.id, squad[1].id))
      for id in ids { _ = outsider.send(Server.squad_lists.of_match(id)) }
    }

    expect ids.map(id => public_page(id).summary.stage)
      == [:shooting, :walkover, :walkover, :called_off, :overdue]
    expect not public_page(overdue).summary.first.is_signed
  })
}

// A call that's refused unless it has the sheet as it stands mustn't confirm a guess at one.
test "an outsider who guesses a sheet exactly is told what one who guesses wrong is" {
  play(() => {
    (id, mull, skye) = mull_against_skye()
    guesses = [Score(500), 400].map(score => {
      mull.hand_in(id, [score])
      (paper_seen_by(mull.witness, id), mull.entering(id, [600]))
    })

    for outsider in outsiders_of(mull, skye) + [copy skye.witness] {
      replies = guesses.map(((paper, entries)) => {
        [
          outsider.post_call(Server.signing.sign(paper)),
          outsider.post_call(Server.signing.send_back(paper, "No")),
          outsider.post_call(Server.sheets.save(id, mull.id, entries, true)),
        ].map(reply => (reply.status(), reply.bytes()))
      })

      expect replies[0] == replies[1]
      expect replies[0].all(it => it.0 == 401 or it.0 == 403)
    }
  })
}

// two_worlds doesn't compare mail or the log, or look at the disk.
test "what's on a sheet reaches no mail, no log and no public table" {
  play(() => {
    ((id, mull, skye), since) = (mull_against_skye(), checkpoint())
    _ = hand_in_all(mull, [id], calm)
    mull.hand_in_edited(id, it => it.lines[0].score = 509)
    mull.sign(id)
    skye.shoot_and_sign(id, [500])
    wait(30s)
    expect since.places_reached("Mull v Skye").size == 4

    // The library keeps a captain's own reply, in case they send the same call again.
    for (secret, tables) in [("Dead calm", "sheets"), ("Ailsa", "archers sheets")] {
      expect since.places_reached(secret).is_empty()
      copies = stored_rows().filter(it => it.value.contains(secret) and it.table != "kit_keys_used")
      expect copies.map(it => copy it.table).sorted().join(" ") == tables
    }
  })
}
