// Matches, a line for each.
import icons { Icon }
import ../../src/matches { Match, Side, Stage }
import ./dates
import ./pennant { Pennant }

table label(stage: Stage) -> Str {
  :upcoming   => "Upcoming"
  :shooting   => "This week"
  :overdue    => "Overdue"
  :played     => "Final"
  :walkover   => "Walkover"
  :called_off => "Called off"
}

pub view StageBadge(stage: Stage) {
  <span class="badge stage" class.primary={stage is :shooting} class.warning={stage is :overdue}>
    {label(stage)}
  </span>
}

// As in "5 – 1", or "v" until there's a result.
pub fn outcome(fixture: Match) -> Text {
  (some(first), some(second)) = (fixture.first.points, fixture.second.points) else return "v"
  "{first} – {second}"
}

pub view MatchList(matches: [Match], shows_weeks: Bool = true) {
  <ul class="match-list">
    for fixture in matches {
      <li>
        <a href="/matches/{fixture.id}" class="match-line">
          <SideName side={fixture.first} class="first"/>
          <span class="outcome" class.final={fixture.stage is :played}>{outcome(fixture)}</span>
          <SideName side={fixture.second} class="second"/>
          <span class="about">
            <small>
              if shows_weeks { "{dates.week_text(fixture.week)} · " }
              {fixture.round.title}
            </small>
            <StageBadge stage={fixture.stage}/>
          </span>
        </a>
      </li>
    }
  </ul>
}

view SideName(side: Side, ...span) {
  <span class.won={side.has_won} ...>
    <Pennant club={side.club}/>
    <span class="name">{side.club.name}</span>
    if side.is_signed and side.points is none {
      <span class="seal small" role="img" aria-label="Signed and sealed">
        <Icon name={icons.lock}/>
      </span>
    }
  </span>
}
