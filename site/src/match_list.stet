// Matches, a line for each.
import ../../src/matches { Match, Side, Stage }
import ./dates
import ./pennant { Pennant }

table label(stage: Stage) -> Str {
  :upcoming => "Upcoming"
  :shooting => "This week"
  :overdue  => "Overdue"
}

pub view StageBadge(stage: Stage) {
  <span class="badge stage" class.primary={stage is :shooting} class.warning={stage is :overdue}>
    {label(stage)}
  </span>
}

pub view MatchList(matches: [Match], shows_weeks: Bool = true) {
  <ul class="match-list">
    for fixture in matches {
      <li>
        <a href="/matches/{fixture.id}" class="match-line">
          <SideName side={fixture.first} class="first"/>
          <span class="outcome">"v"</span>
          <SideName side={fixture.second} class="second"/>
          <span class="about">
            <small>
              if shows_weeks { "{dates.week_text(fixture.week)} · " }
              {fixture.round.title}
            </small>
            <StageBadge stage={fixture.stage}/>
          </span>
        </a>
      </li>
    }
  </ul>
}

view SideName(side: Side, ...span) {
  <span ...><Pennant club={side.club}/><span class="name">{side.club.name}</span></span>
}
