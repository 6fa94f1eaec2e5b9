// What everyone can see on one match's page. As a part, it keeps its query's address, matches/one.
part of matches

// What a sheet says besides its scores.
pub data Footnote { shot_on: Date, remarks: Text, signed: Signed? }

pub data Opened { comparison: Comparison, first: Footnote, second: Footnote }

// `my_club` is the viewer's, if it's one of the two.
pub data MatchPage {
  summary: Match,
  season: seasons.Season,
  opened: Opened?,
  terms: fixtures.Terms,
  can_move: Bool,
  walkover_claimant: Badge?,
  my_club: Text?,
  is_captain: Bool,
  may_oversee: Bool,
}

export query one(
  user: User?,
  db: State,
  now: Now,
  zone: ServerZone,
  id: Text,
) -> MatchPage by anyone {
  // The page has the result, and each club's own day and remarks.
  claim if succeeds {
    identical(result.opened?.comparison, results.result_of(db, id))
  }

  claim if succeeds and result.opened is some(shown) {
    access.signed_sheets(db, id) is some((first, second))
      and (shown.first.shot_on, shown.first.remarks) == (first.shot_on, first.remarks)
      and (shown.second.shot_on, shown.second.remarks) == (second.shot_on, second.remarks)
  }

  claim if succeeds {
    db.fixtures.row(id) is some(it)
      and result.summary == summary(db, id, it, calendar.today(now, zone))
  }

  (viewer, fixture) = (access.viewer(db, user), fixtures.find(db, id))
  today = calendar.today(now, zone)
  MatchPage {
    summary: summary(db, id, fixture, today),
    season: seasons.find(db, fixture.season_id),
    opened: opened(db, id, fixture),
    terms: fixtures.terms(db, id, fixture),
    can_move: moving.can_move(db, id, fixture),
    walkover_claimant: rulings.walkover_claimant(db, id, fixture, today)
      .map(it => clubs.badge(db, it)),
    my_club: viewer.side_in(fixture),
    is_captain: viewer.captained_side(fixture) is not none,
    may_oversee: viewer.is_secretary,
  }
}

fn opened(db: State, id: Str, fixture: Fixture) -> Opened? {
  (first, second) = try access.opened_sheets(db, id)
  Opened {
    comparison: results.from_sheets(db, id, first, second),
    first: footnote(first, sheets.signed(db, id, fixture.first)),
    second: footnote(second, sheets.signed(db, id, fixture.second)),
  }
}

fn footnote(sheet: state.Sheet, signed: Signed?) -> Footnote {
  Footnote { shot_on: sheet.shot_on, remarks: sheet.remarks, signed }
}
