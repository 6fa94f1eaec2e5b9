// A club's matches, and what it shot in those that have opened. Anyone may know all of this.
import ./access
import ./duels { Card }
import ./state { Fixture, State }

// Returns them with their ids, latest week first. That leaves out any that were called off.
pub fn matches_of(db: State, club_id: Str) -> List<(Text, Fixture)> {
  claim every (id, fixture) in result {
    db.fixtures.row(id) == fixture and fixture.has_club(club_id)
  }

  claim every id: Text {
    if db.fixtures.row(id) is some(it) and it.has_club(club_id) and it.ruling is none {
      any found in result { found.0 == id }
    }
  }

  claim every i in 0..result.size {
    every j in i..result.size {
      result[j].1.week.day_number() <= result[i].1.week.day_number()
    }
  }

  booked = db.fixtures.all_by(it => it.booking).under(club_id).to_list()
  booked.sorted_by(((_, fixture)) => -fixture.week.day_number())
}

// Returns the club's cards from one of its matches, if that has opened.
pub fn opened_cards(db: State, shot: (Text, Fixture), club_id: Str) -> List<Card> {
  (first, second) = access.opened_sheets(db, shot.0) else return []
  if club_id == shot.1.first { first.cards } else { second.cards }
}

// Returns the ids of the club's archers who have an opened score, on any round.
pub fn archers_with_scores(db: State, club_id: Str) -> Set<Text> {
  claim every id in result { is_on_opened_sheet(db, club_id, id) }

  cards = matches_of(db, club_id).flat_map(it => opened_cards(db, it, club_id))
  Set.of(cards.map(card => card.archer_id))
}

pub spec fn is_on_opened_sheet(db: State, club_id: Str, id: Str) -> Bool {
  any match_id: Text {
    access.has_opened(db, match_id)
      and db.sheet(match_id, club_id) is some(sheet)
      and (any card in sheet.cards { card.archer_id == id })
  }
}
