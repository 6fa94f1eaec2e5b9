// What a handicap season's screens say about it.
import ../../src/duels { Score }
import ../../src/seasons { Season }

pub fn par_text(par: Score?) -> Text { par.map(it => "Par {it}") else "No par yet" }

pub view HandicapNote(season: Season?) {
  if season?.scoring != :handicap { return }

  <p class="alert handicap-note">
    <span>
      <strong>"Handicap season."</strong>
      " An archer's par is the middle one of their last five scores on the round. In each duel, the lower par gets the difference as a head start, and the higher total wins."
    </span>
  </p>
}
