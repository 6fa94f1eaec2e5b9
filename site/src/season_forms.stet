// The secretary's forms for a season and its fixtures.
import editing { Draft }
import router
import widgets/dialog
import ../../share/rounds { Round }
import ../../src/clubs { Badge }
import ../../src/fixtures
import ../../src/seasons { Season }
import ./layout { DialogButtons, Field }

pub view NewSeasonDialog(on.close) {
  <dialog.Dialog aria-label="New season" on.close={on.close()}>
    <h2>"New season"</h2>
    <form
      on.submit={
        id = await Server.seasons.add(form)
        router.push("/matches?season={id}")
        await on.close()
      }
    >
      <Field label="Season name" name="name" placeholder="Winter 2027" required autocomplete="off"/>
      <label>"Scoring" <select name="scoring"><ScoringOptions/></select></label>
      <ScoringHint/>
      <DialogButtons accept="Start season" on.cancel={on.close()}/>
    </form>
  </dialog.Dialog>
}

pub view RenameSeasonDialog(season: Season, on.close) {
  var draft = Draft.of(season.name)

  <dialog.Dialog aria-label="Rename season" on.close={on.close()}>
    <h2>"Rename season"</h2>
    <form
      edits={edit @draft}
      key={season.id}
      on.submit={
        await Server.seasons.rename(season.id, form)
        await on.close()
      }
    >
      <Field label="Season name" value={edit @draft} required autocomplete="off"/>
      <DialogButtons accept="Rename" on.cancel={on.close()}/>
    </form>
  </dialog.Dialog>
}

pub view ScoringDialog(season: Season, on.close) {
  var draft = Draft.of(season.scoring)

  <dialog.Dialog aria-label="Change scoring" on.close={on.close()}>
    <h2>"Scoring for {season.name}"</h2>
    <form
      edits={edit @draft}
      key={season.id}
      on.submit={
        await Server.seasons.set_scoring(season.id, form)
        await on.close()
      }
    >
      <label>"Scoring" <select value={edit @draft}><ScoringOptions/></select></label>
      <ScoringHint/>
      <DialogButtons accept="Save" on.cancel={on.close()}/>
    </form>
  </dialog.Dialog>
}

view ScoringOptions() {
  <option value="level">"Level"</option>
  <option value="handicap">"Handicap"</option>
}

view ScoringHint() {
  <p class="muted">
    "Level compares the scores as shot. Handicap gives head starts, which come from each archer's recent scores. This can't change once a sheet has been signed."
  </p>
}

pub view NewMatchDialog(season: Season, clubs: [Badge], on.close) {
  <dialog.Dialog aria-label="New match" on.close={on.close()}>
    <h2>"New match in {season.name}"</h2>
    <form
      on.submit={
        _ = await Server.fixtures.add(season.id, form)
        await on.close()
      }
    >
      <div class="fields">
        <ClubField label="Club" name="first" clubs={clubs}/>
        <ClubField label="Against" name="second" clubs={clubs}/>
      </div>
      <RoundField/>
      <WeekField label="Week"/>
      <DialogButtons accept="Add match" on.cancel={on.close()}/>
    </form>
  </dialog.Dialog>
}

pub view DrawDialog(season: Season, clubs: [Badge], on.close) {
  <dialog.Dialog aria-label="Draw fixtures" on.close={on.close()}>
    <h2>"Draw fixtures for {season.name}"</h2>
    <p class="muted">
      "Each club meets every other once. For return matches, draw again afterward."
    </p>
    // allow(unchecked-edit): It only adds matches, and every club starts out ticked.
    <form
      on.submit={
        await Server.fixtures.draw(season.id, form)
        await on.close()
      }
    >
      <fieldset name="club_ids" class="entrants">
        <legend>"Clubs"</legend>
        for club in clubs {
          <label><input type="checkbox" name="club_ids" value={club.id} checked/>{club.name}</label>
        }
      </fieldset>
      <RoundField/>
      <WeekField label="First week"/>
      <label>
        "How often"
        <select name="weeks_apart">
          <option value="1">"Every week"</option>
          for gap in 2..=4 { <option value="{gap}">"Every {gap} weeks"</option> }
        </select>
      </label>
      <DialogButtons accept="Make the draw" on.cancel={on.close()}/>
    </form>
  </dialog.Dialog>
}

pub view ClubField(label: Str, clubs: [Badge], ...select) {
  <div>
    <label>
      {label}
      <select required ...>
        <option value="">"Choose a club"</option>
        for club in clubs { <option value={club.id}>{club.name}</option> }
      </select>
    </label>
  </div>
}

view RoundField() {
  <label>
    "Round"
    <select name="round">
      for round in Round.all {
        <option value={round}>"{round.title}: {round.course}"</option>
      }
    </select>
  </label>
}

pub view WeekField(label: Str) {
  <div>
    <Field label={label} name="day" type="date" required aria-describedby="week-hint"/>
    <small id="week-hint" class="muted">
      "Pick any day in it. A week runs from Monday to Sunday."
    </small>
  </div>
}
