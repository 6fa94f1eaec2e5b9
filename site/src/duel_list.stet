// An opened match, duel by duel.
import locale
import ../../src/duels { Competitor, Duel }
import ../../src/matches { Footnote, Match, Opened }
import ./dates

pub view Duels(fixture: Match, opened: Opened) {
  live compared = opened.comparison

  <div class="stack">
    <hgroup><h2>"The duels"</h2><p class="counted">{how_many_count(@compared)}</p></hgroup>
    <ol class="duels">
      for i, duel in @compared.duels key i {
        <DuelRow duel={duel} max_score={fixture.round.max_score}/>
      }
    </ol>
    <div class="footnotes">
      <SheetNotes
        club={fixture.first.club.name}
        notes={opened.first}
        reserves={@compared.first_reserves}
      />
      <SheetNotes
        club={fixture.second.club.name}
        notes={opened.second}
        reserves={@compared.second_reserves}
      />
    </div>
  </div>
}

fn how_many_count(compared: duels.Comparison) -> Text {
  counted = compared.duels.size
  (first, second) =
    (counted + compared.first_reserves.size, counted + compared.second_reserves.size)
  if first == second {
    return "Each club fielded {counted.with_noun("archer", "archers")}, so every score counts."
  }

  top = if counted == 1 { "top score from each counts" } else { "top {counted} from each count" }
  "The squads were {first} and {second}, so the {top}."
}

view DuelRow(duel: Duel, max_score: Int) {
  <li>
    <Duelist card={duel.first} points={duel.first_points} max_score={max_score} class="first"/>
    <span class="points">"{duel.first_points}–{duel.second_points}"</span>
    <Duelist card={duel.second} points={duel.second_points} max_score={max_score} class="second"/>
  </li>
}

// The bar is the score as a part of the round's maximum.
view Duelist(card: Competitor, points: Int, max_score: Int, ...div) {
  <div class.won={points == 2} class.tied={points == 1} ...>
    <span class="name">{card.name}</span>
    <span class="total">"{card.score}"</span>
    <span class="bar"><span style.width="{card.score * 100 / max_score}%"></span></span>
  </div>
}

view SheetNotes(club: Str, notes: Footnote, reserves: [Competitor]) {
  <div>
    <h3>{club}</h3>
    <p class="muted witnessed">
      "Shot on {dates.day_text(notes.shot_on)}."
      if notes.signed is some(signed) {
        " Signed by {signed.witness} on {locale.moment_date(signed.at)}."
      }
    </p>
    if not notes.remarks.is_blank() { <p class="remarks">"“{notes.remarks}”"</p> }
    if not reserves.is_empty() {
      <h4>"Also shot"</h4>
      <ul class="reserves">
        for card in reserves key card.archer_id {
          <li><span class="name">{card.name}</span><span class="total">"{card.score}"</span></li>
        }
      </ul>
    }
  </div>
}
