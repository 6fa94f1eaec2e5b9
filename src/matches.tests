import calls { Seen }
import tasks
import test_tabs { css, open_tab }
import server/scenarios { anonymous, becomes_true }
import ./fixtures { march }
import ./main { play }
import ./sheets { Newcomer }
import ./teams { mull_against_skye }

with scenarios

pub fn public_page(match_id: Str) -> MatchPage { anonymous().send(Server.matches.one(match_id)) }

pub fn terms_of(match_id: Str) -> Seen<fixtures.Terms> { Seen.of(public_page(match_id).terms) }

test "a match opens to everyone with the second signature, and not before" {
  play(() => {
    (id, mull, skye) = mull_against_skye()
    mull.shoot_and_sign(id, [480, 551, 300, 530, 512])
    skye.hand_in(id, [512, 520, 521])
    sealed = public_page(id)
    expect sealed.opened is none and sealed.summary.stage is :shooting
    expect sealed.summary.first.is_signed and not sealed.summary.second.is_signed
    expect sealed.summary.first.points is none and sealed.summary.second.points is none

    skye.sign(id)
    page = public_page(id)
    expect page.summary.stage is :played
    expect page.summary.first.points == 5 and page.summary.second.points == 1
    expect page.opened?.second.signed?.witness == "skye-witness"
  })
}

test "of clubmates who tie for the last place, the first in the alphabet takes it" {
  (earlier, later) = each(("Éilidh", "Torquil"), ("Eòin", "Euan"), ("ailsa", "Calum"))
  play(() => {
    (id, mull, skye) = mull_against_skye()
    mull.hand_in_edited(id, it => {
      it.shot_on = march(1)
      it.newcomers.push(Newcomer { row: 1, name: later, score: 500 })
      it.newcomers.push(Newcomer { row: 2, name: earlier, score: 500 })
    })

    mull.sign(id)
    skye.shoot_and_sign(id, [400])
    expect (public_page(id).opened else never).comparison.duels[0].first.name == earlier
  })
}

test "two witnesses who sign at the same moment open the match" {
  play(() => {
    simulate(only: [], () => {
      (id, mull, skye) = mull_against_skye()
      racers = [mull, skye].map(team => {
        team.hand_in(id, [500])
        team.witness.new_call(team.signing(id))
      })

      expect tasks.map_index(2, i => racers[i].send().status()) == [200, 200]
      expect public_page(id).summary.stage is :played
    })
  })
}

// ## Through the page

test "a visitor watches a match open, and reads each duel" with test_tabs {
  play(() => {
    (id, mull, skye) = mull_against_skye()
    mull.shoot_and_sign(id, [480, 551, 300, 530, 512])
    tab = open_tab("/matches/{id}")
    expect tab.texts(css(".signing")) == ["Signed and sealed", "Not signed yet"]
    expect not tab.received_text().contains(`"score":`)

    skye.shoot_and_sign(id, [480, 560, 512, 540])
    expect becomes_true(15s, () => tab.is_visible("Skye won"))
    expect tab.received_text().contains(`"score":551`)
    expect tab.texts(css(".score")) == ["2 – 6"]
    expect tab.is_visible("The squads were 5 and 4, so the top 4 from each count.")
    expect tab.texts(css(".duels .first .name")) == ["Mull 2", "Mull 4", "Mull 5", "Mull 1"]
    expect tab.texts(css(".duels .first .total")) == ["551", "530", "512", "480"]
    expect tab.texts(css(".duels .second .total")) == ["560", "540", "512", "480"]
    expect tab.texts(css(".duels .points")) == ["0–2", "0–2", "1–1", "1–1"]
    expect tab.texts(css(".duels .won .name")) == ["Skye 2", "Skye 4"]
    expect tab.attribute(css(".duels li:last-child .first .bar span"), "style")?.contains("80%")
      == true
    expect tab.texts(css(".reserves li > *")) == ["Mull 3", "300"]
    expect tab.texts(css(".witnessed")) == [
      "Shot on Monday, Mar 1. Signed by mull-witness on Mar 1, 2027.",
      "Shot on Monday, Mar 1. Signed by skye-witness on Mar 1, 2027.",
    ]

    tab.click("Spring")
    expect tab.texts(css(".outcome")) == ["2 – 6"] and tab.texts(css(".won .name")) == ["Skye"]
  })
}

test "a level match is shown as a draw" with test_tabs {
  play(() => {
    (id, mull, skye) = mull_against_skye()
    mull.shoot_and_sign(id, [590, 100])
    skye.shoot_and_sign(id, [500, 101])
    tab = open_tab("/matches/{id}")
    expect tab.is_visible("2 – 2") and tab.is_visible("A draw")
    expect tab.is_visible("Each club fielded 2 archers, so every score counts.")
  })
}

test "those who also shot are listed one to a line, on a phone too" with test_tabs {
  set_time_limit(2m)
  play(() => {
    (id, mull, skye) = mull_against_skye()
    mull.shoot_and_sign(id, [480, 551, 300])
    skye.shoot_and_sign(id, [500])
    tab = open_tab("/matches/{id}")
    for width in [320, 1200] {
      tab.resize(width, 700)
      expect tab.texts(css(".reserves li > *")) == ["Mull 1", "480", "Mull 3", "300"]
      upper = tab.bounding_box(css(".reserves li:first-child"))
      expect tab.bounding_box(css(".reserves li:last-child")).y >= upper.y + upper.height
    }
  })
}
