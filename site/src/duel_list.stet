// An opened match, duel by duel.
import locale
import ../../src/clubs { Badge }
import ../../src/duels { Competitor, Duel }
import ../../src/matches { Footnote, Match, Opened }
import ./dates
import ./handicap_note { par_text }

pub view Duels(fixture: Match, opened: Opened, shows_pars: Bool) {
  live compared = opened.comparison

  <div class="stack">
    <hgroup><h2>"The duels"</h2><p class="counted">{how_many_count(@compared)}</p></hgroup>
    <ol class="duels">
      for i, duel in @compared.duels key i {
        <DuelRow duel={duel} fixture={fixture} shows_pars={shows_pars}/>
      }
    </ol>
    <div class="footnotes">
      <SheetNotes
        club={fixture.first.club}
        notes={opened.first}
        reserves={@compared.first_reserves}
        shows_pars={shows_pars}
      />
      <SheetNotes
        club={fixture.second.club}
        notes={opened.second}
        reserves={@compared.second_reserves}
        shows_pars={shows_pars}
      />
    </div>
  </div>
}

fn how_many_count(compared: duels.Comparison) -> Text {
  counted = compared.duels.size
  (first, second) =
    (counted + compared.first_reserves.size, counted + compared.second_reserves.size)
  if first == second {
    return "Each club fielded {counted.with_noun("archer", "archers")}, so every score counts."
  }

  top = if counted == 1 { "top score from each counts" } else { "top {counted} from each count" }
  "The squads were {first} and {second}, so the {top}."
}

view DuelRow(duel: Duel, fixture: Match, shows_pars: Bool) {
  max_score = fixture.round.max_score

  <li>
    <Duelist
      archer={duel.first}
      club_id={fixture.first.club.id}
      head_start={duel.first_head_start}
      points={duel.first_points}
      max_score={max_score}
      shows_par={shows_pars}
      class="first"
    />
    <span class="points">"{duel.first_points}–{duel.second_points}"</span>
    <Duelist
      archer={duel.second}
      club_id={fixture.second.club.id}
      head_start={duel.second_head_start}
      points={duel.second_points}
      max_score={max_score}
      shows_par={shows_pars}
      class="second"
    />
  </li>
}

// The bar is the total as a part of the round's maximum, which a head start can take it past.
view Duelist(
  archer: Competitor,
  club_id: Text,
  head_start: Int,
  points: Int,
  max_score: Int,
  shows_par: Bool,
  ...div,
) {
  total = archer.score + head_start

  <div class.won={points == 2} class.tied={points == 1} ...>
    <a class="name" href="/archers/{club_id}/{archer.archer_id}">{archer.name}</a>
    <span class="total">"{total}"</span>
    <span class="bar"><span style.width="{min(100, total * 100 / max_score)}%"></span></span>
    if shows_par {
      <small class="working">
        <span>"Shot {archer.score}"</span>
        <span>{par_text(archer.par)}</span>
        if head_start > 0 { <span>"Head start {head_start}"</span> }
      </small>
    }
  </div>
}

view SheetNotes(club: Badge, notes: Footnote, reserves: [Competitor], shows_pars: Bool) {
  <div>
    <h3>{club.name}</h3>
    <p class="muted witnessed">
      "Shot on {dates.day_text(notes.shot_on)}."
      if notes.signed is some(signed) {
        " Signed by {signed.witness} on {locale.moment_date(signed.at)}."
      }
    </p>
    if not notes.remarks.is_blank() { <p class="remarks">"“{notes.remarks}”"</p> }
    if not reserves.is_empty() {
      <h4>"Also shot"</h4>
      <ul class="reserves">
        for archer in reserves key archer.archer_id {
          <li>
            <a class="name" href="/archers/{club.id}/{archer.archer_id}">{archer.name}</a>
            if shows_pars { <small class="par muted">{par_text(archer.par)}</small> }
            <span class="total">"{archer.score}"</span>
          </li>
        }
      </ul>
    }
  </div>
}
