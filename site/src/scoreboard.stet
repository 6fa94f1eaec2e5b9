// Two islands across the water, and how their match stands.
import icons { Icon }
import ../../src/matches { Match, Side }
import ../../src/state { Color }
import ./match_list

pub view Scoreboard(fixture: Match) {
  <div class="scoreboard">
    <Shore side={fixture.first} is_open={fixture.stage is :played}/>
    <div class="middle">
      <p class="score">{match_list.outcome(fixture)}</p>
      <p class="verdict">{verdict(fixture)}</p>
    </div>
    <Shore side={fixture.second} is_open={fixture.stage is :played}/>
  </div>
}

fn verdict(fixture: Match) -> Text {
  winner = [fixture.first, fixture.second].first_where(side => side.has_won)?.club.name
  match fixture.stage {
    :upcoming => "Still to be shot"
    :shooting => "Sealed until both sign"
    :overdue => "Overdue, and still sealed"
    :played => winner.map(name => "{name} won") else "A draw"
    :walkover => "Walkover to {winner else ""}"
    :called_off => "Called off"
  }
}

view Shore(side: Side, is_open: Bool) {
  <div class="shore">
    <Island color={side.club.color}/>
    <h2><a href="/clubs/{side.club.id}">{side.club.name}</a></h2>
    <p>{side.club.island}</p>
    if not is_open {
      <p class="signing">
        if side.is_signed {
          <span class="seal small"><Icon name={icons.lock}/></span>
          "Signed and sealed"
        } else {
          "Not signed yet"
        }
      </p>
    }
  </div>
}

// An island with a target on it, flying the club's pennant.
pub view Island(color: Color) {
  <svg class="island club-{color.name}" viewBox="0 0 160 84" aria-hidden="true">
    <path class="far-hill" d="M58 72C78 50 92 38 106 40S134 60 152 72Z"/>
    <path class="pole" d="M104 41V8"/>
    <path class="flag" d="M105 8 132 16 105 25Z"/>
    <path class="near-hill" d="M8 72C26 60 40 54 62 55S104 64 126 72Z"/>
    <path class="pole" d="M49 58 56 38 63 58"/>
    <circle cx="56" cy="38" r="13" fill="#f6f3ea"/>
    <circle cx="56" cy="38" r="10" class="ring-blue"/>
    <circle cx="56" cy="38" r="6.6" class="ring-red"/>
    <circle cx="56" cy="38" r="3.2" class="ring-gold"/>
    <path class="ripple" d="M0 73H160M22 79H66M84 79H140"/>
  </svg>
}
