// Each season has its own matches and its own table.
import calls { Edit }
import time { Date }
import server/backend { Now, ServerZone, Staff, Tx }
import ../share/weeks
import ./calendar
import ./naming
import ./notices
import ./state { Fixture, Name, Scoring, State }

pub data Season { key id: Text, name: Name, scoring: Scoring }

// `shown` is none until the league has a season.
pub data Seasons { newest_first: List<Season>, shown: Season? }

export query list(db: State, now: Now, zone: ServerZone, season: Text?) -> Seasons by anyone {
  shown_id = chosen(db, season, calendar.today(now, zone))
  newest_first = in_picker_order(db)
  Seasons { shown: newest_first.first_where(it => it.id == shown_id), newest_first }
}

pub fn in_picker_order(db: State) -> List<Season> {
  claim if succeeds {
    every id: Text {
      db.seasons.row(id) is none or (any it in result { it.id == id })
    }
  }

  db.seasons.all().reversed().keys().map(id => find(db, id))
}

// Returns the season that was asked for. Otherwise it's the unfinished one that began last, so that
// neither planning next season nor finishing the last one takes this one off the front page.
// Between seasons it's the one that ended last. `max_by` gives a tie to the one that was added
// first.
pub fn chosen(db: State, asked: Text?, today: Date) -> Text? {
  if asked is some(id) {
    _ = name_of(db, id)
    return id
  }

  ids = db.seasons.all().keys()
  begun = ids.filter_map(id => span_of(db, id)).filter(it => weeks.has_begun(it.first_week, today))
  running = begun.filter(it => not it.is_finished)
  if running.max_by(it => it.first_week.day_number()) is some(it) { return it.season_id }
  if begun.max_by(it => it.last_week.day_number()) is some(it) { return it.season_id }
  ids.last()
}

// A season is finished when each of its matches has a result or a ruling.
data Span { season_id: Text, first_week: Date, last_week: Date, is_finished: Bool }

// Returns none if the season has no matches.
fn span_of(db: State, season_id: Str) -> Span? {
  fixtures = db.fixtures.all_with_key(it => it.season, season_id).to_list()
  match_weeks = fixtures.map(((_, it)) => it.week)
  Span {
    season_id,
    first_week: try match_weeks.min(),
    last_week: try match_weeks.max(),
    is_finished: fixtures.all(((id, it)) => db.is_finished(id, it)),
  }
}

// Returns the id of each season in which the club has an unfinished match, or one of its latest
// finished ones. There may be repeats.
pub fn current_for_club(db: State, club_id: Str) -> List<Text> {
  claim every id: Text {
    if db.fixtures.row(id) is some(it) and it.has_club(club_id) and not db.is_finished(id, it) {
      result.has(it.season_id)
    }
  }

  own = db.fixtures.all().to_list().filter(((_, it)) => it.has_club(club_id))
  latest = own.filter(((id, it)) => db.is_finished(id, it)).map(((_, it)) => it.week).max()
  current = own.filter(((id, it)) => not db.is_finished(id, it) or it.week == latest)
  prove every id: Text {
    if db.fixtures.row(id) is some(it) and it.has_club(club_id) {
      any found in own { found.0 == id and found.1 == it }
    }
  }

  current.map(((_, it)) => copy it.season_id)
}

pub fn find(db: State, id: Str) -> Season {
  saved = db.seasons.get(id) else fail calls.not_found("There's no such season.")
  Season { id, name: saved.name, scoring: saved.scoring }
}

pub fn name_of(db: State, id: Str) -> Name { find(db, id).name }

// Returns them with their ids, earliest first.
pub fn fixtures_of(db: State, season_id: Str) -> List<(Text, Fixture)> {
  // It has each of the season's matches once, and no others.
  claim every (id, fixture) in result {
    db.fixtures.row(id) == fixture and fixture.season_id == season_id
  }

  claim every id: Text {
    if db.fixtures.row(id)?.season_id == season_id {
      any it in result { it.0 == id }
    }
  }

  claim every i in 0..result.size {
    every j in 0..i { result[i].0 != result[j].0 }
  }

  db.fixtures
    .all_with_key(it => it.season, season_id)
    .to_list()
    .sorted_by(((_, fixture)) => fixture.week.day_number())
}

export mutation add(
  _: Staff,
  edit db: State,
  edit tx: Tx,
  name: Name,
  scoring: Scoring = :level,
) -> Text {
  id = tx.new_id()
  check_name_is_free(db, id, name)
  db.seasons.insert(id, state.Season { name, scoring })
  id
}

export mutation rename(_: Staff, edit db: State, id: Text, change: Edit<Name>) -> Name {
  season = find(db, id)
  name = change.over(season.name)
  check_name_is_free(db, id, name)
  db.seasons.put(id, state.Season { name, scoring: season.scoring })
  name
}

export mutation set_scoring(
  _: Staff,
  edit db: State,
  edit tx: Tx,
  id: Text,
  change: Edit<Scoring>,
) -> Scoring {
  season = find(db, id)
  if db.has_signature_in(id) {
    fail calls.invalid("A sheet has been signed, so this season's scoring can't change.")
  }

  scoring = change.over(season.scoring)
  if scoring != season.scoring {
    db.seasons.put(id, state.Season { name: season.name, scoring })
    notices.post(edit db, tx, "{season.name} is now a {scoring.name} season.")
  }

  scoring
}

fn check_name_is_free(db: State, id: Str, name: Name) {
  for row in db.seasons.all() {
    if row.key() != id and naming.key(row.value().name) == naming.key(name) {
      fail calls.invalid("There's already a season with that name.")
    }
  }
}
