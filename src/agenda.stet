// What the league is waiting for from one person.
import time { Date }
import server/backend { Now, ServerZone, User }
import ../share/weeks
import ./access
import ./access { Viewer }
import ./calendar
import ./clubs
import ./fixtures
import ./moving
import ./sheets
import ./state { Fixture, State }

// The screen on which a task is done.
pub type Screen = one_match(Text) | one_club(Text) | all_clubs | all_matches

pub data Task { text: Text, screen: Screen }

export query mine(user: User?, db: State, now: Now, zone: ServerZone) -> List<Task> by anyone {
  if user is none { return [] }
  (viewer, today) = (access.viewer(db, user), calendar.today(now, zone))
  var tasks = List<Task>()
  by_week = db.fixtures.all().to_list().sorted_by(((_, fixture)) => fixture.week.day_number())
  for (id, fixture) in by_week {
    texts = match_tasks(db, viewer, id, fixture, today)
    tasks.append(texts.map(text => Task { text, screen: :one_match(id) }))
  }

  tasks.append(club_tasks(db, viewer))
  if viewer.is_secretary { tasks.append(league_tasks(db)) }
  tasks
}

fn match_tasks(db: State, viewer: Viewer, id: Str, fixture: Fixture, today: Date) -> List<Text> {
  var texts = List<Text>()
  if db.is_finished(id, fixture) { return texts }
  if viewer.is_secretary and weeks.has_ended(fixture.week, today) {
    texts.push("{fixtures.title(db, fixture)} is overdue. Chase it, or rule on it.")
  }

  club_id = viewer.side_in(fixture) else return texts
  rival = clubs.badge(db, fixture.rival_of(club_id)).name
  may_answer = viewer.captained_side(fixture) is not none and moving.can_move(db, id, fixture)
  if may_answer and fixture.proposal is some(proposal) and proposal.club_id != club_id {
    texts.push("{rival} has proposed another week. Agree or decline.")
  }

  if weeks.has_begun(fixture.week, today)
      and sheet_task(db, viewer, id, fixture, club_id) is some(verb) {
    texts.push("{verb} against {rival}.")
  }

  texts
}

fn sheet_task(db: State, viewer: Viewer, id: Str, fixture: Fixture, club_id: Str) -> Text? {
  if db.is_signed(id, club_id) { return none }
  sheet = access.own_sheet(db, viewer, id, club_id)
  may_enter = viewer.may(:enter_scores, club_id)
  match sheets.step_of(db, id, fixture, sheet) {
    :draft if may_enter => "Enter and hand in your scores"
    :sent_back(_) if may_enter => "Correct the sheet that your witness sent back, for the match"
    :with_witness if sheet is some(it) and viewer.may_sign(club_id, it) =>
      "Check and sign the sheet"
    else => none
  }
}

fn club_tasks(db: State, viewer: Viewer) -> List<Task> {
  var tasks = List<Task>()
  place = viewer.place else {
    if not viewer.is_secretary {
      tasks.push(Task { text: "Find your club, and ask to join it.", screen: :all_clubs })
    }

    return tasks
  }

  if viewer.post_in(place.club_id) != :captain { return tasks }
  screen = Screen.one_club(place.club_id)
  waiting = clubs.holders_of(db, place.club_id, :applicant).size
  if waiting > 0 {
    tasks.push(Task { text: "Answer {waiting.with_noun("request", "requests")} to join.", screen })
  }

  if clubs.holders_of(db, place.club_id, :witness).is_empty() {
    tasks.push(Task { text: "Appoint a witness, who can sign your sheets.", screen })
  }

  tasks
}

fn league_tasks(db: State) -> List<Task> {
  var tasks = clubs.by_name(db)
    .filter(club => clubs.holders_of(db, club.id, :captain).is_empty())
    .map(club => Task { text: "Appoint a captain for {club.name}.", screen: :one_club(club.id) })
  if db.clubs.size() < 2 {
    tasks.push(Task { text: "Add the league's clubs.", screen: :all_clubs })
  } else if db.fixtures.size() == 0 {
    tasks.push(Task { text: "Start a season, and draw its fixtures.", screen: :all_matches })
  }

  tasks
}
