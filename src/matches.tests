import tasks
import server/scenarios { anonymous }
import ./main { play }
import ./sheets { mull_against_skye, paper_seen_by }
import ./signing

with scenarios

pub fn public_page(match_id: Str) -> MatchPage { anonymous().send(Server.matches.one(match_id)) }

test "a match opens to everyone with the second signature, and not before" {
  play(() => {
    (id, mull, skye) = mull_against_skye()
    mull.shoot_and_sign(id, [480, 551, 300, 530, 512])
    skye.hand_in(id, [512, 520, 521])
    sealed = public_page(id)
    expect sealed.opened is none and sealed.summary.stage is :shooting
    expect sealed.summary.first.is_signed and not sealed.summary.second.is_signed
    expect sealed.summary.first.points is none and sealed.summary.second.points is none

    skye.witness.send(Server.signing.sign(paper_seen_by(skye.witness, id)))
    page = public_page(id)
    expect page.summary.stage is :played
    expect page.summary.first.points == 5 and page.summary.second.points == 1
    expect page.opened?.second.signed?.witness == "skye-witness"
  })
}

test "two witnesses who sign at the same moment open the match" {
  play(() => {
    simulate(only: [], () => {
      (id, mull, skye) = mull_against_skye()
      racers = [mull, skye].map(team => {
        team.hand_in(id, [500])
        team.witness.new_call(Server.signing.sign(paper_seen_by(team.witness, id)))
      })

      expect tasks.map_index(2, i => racers[i].send().status()) == [200, 200]
      expect public_page(id).summary.stage is :played
    })
  })
}
