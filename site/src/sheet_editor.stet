// The form in which a captain enters their archers' scores.
import drafts
import editing { Draft }
import icons { Icon }
import widgets/toasts
import ../../share/rounds { Round }
import ../../src/duels { Pars }
import ../../src/sheets { Editor, Newcomer }
import ./dates
import ./handicap_note { par_text }

// What's typed is kept on the device, for this account and this match's page, under this name.
pub fn draft_name(club_id: Str) -> Text { "sheet of {club_id}" }

pub view SheetEditor(
  match_id: Text,
  club_id: Text,
  round: Round,
  editor: Editor,
  pars: Pars?,
  on.saved,
) {
  var draft = Draft.of(editor.entries)
  live entered = @draft.lines.count(line => line.score.value() is not none)
    + @draft.newcomers.count(newcomer => newcomer.score.value() is not none)

  <form
    edits={edit @draft}
    key={match_id}
    on.submit={
      await Server.sheets.save(match_id, club_id, form)
      toasts.show("Your sheet has been saved.", kind: :success)
      await on.saved()
    }
  >
    <p class="muted">
      "Enter each total out of {round.max_score}. Leave it blank for anyone who didn't shoot."
    </p>
    <div class="score-lines">
      for i, line in @draft.lines {
        archer = editor.archers.first_where(it => it.id == line.archer_id.text()) else continue
        <div>
          <label>
            <span class="name">{archer.name}</span>
            <input
              inputmode="numeric"
              autocomplete="off"
              aria-describedby={if pars is not none { "par-{i}" }}
              value={edit @draft.lines[i].score}
            />
          </label>
          if pars is some(known) {
            <small id="par-{i}" class="par muted">{par_text(known.get(archer.id))}</small>
          }
        </div>
      }
      for i, _ in @draft.newcomers {
        <NewcomerLine
          newcomer={edit @draft.newcomers[i]}
          shows_par={pars is not none}
          on.remove={_ = @draft.newcomers.remove(i)}
        />
      }
    </div>
    <div>
      <button
        type="button"
        class="ghost"
        on.click={@draft.newcomers.add().row.set(Random.below(1 << 50))}
      >
        <Icon name={icons.plus}/>"Add an archer"
      </button>
    </div>
    <div class="fields">
      <div>
        <label>
          "Day shot"
          <select value={edit @draft.shot_on} required>
            <option value="">"Choose a day"</option>
            for day in editor.days key day { <option value="{day}">{dates.day_text(day)}</option> }
          </select>
        </label>
      </div>
      <div>
        <label>
          "Remarks"
          <input value={edit @draft.remarks} placeholder="Optional, and shown with the result"/>
        </label>
      </div>
    </div>
    <drafts.Autosave name={draft_name(club_id)}/>
    <footer>
      <output class="muted">"{@entered.with_noun("score", "scores")} entered"</output>
      <button name="is_for_witness" value="false" class="end">"Save draft"</button>
      <button name="is_for_witness" value="true" class="primary">"Hand to witness"</button>
    </footer>
  </form>
}

view NewcomerLine(edit newcomer: Draft<Newcomer>, shows_par: Bool, on.remove) {
  <div class="newcomer">
    <div>
      <input
        aria-label="New archer's name"
        placeholder="Name"
        value={edit @newcomer.name}
        required
        autofocus
      />
    </div>
    <button type="button" class="ghost icon" aria-label="Remove this line" on.click={on.remove()}>
      <Icon name={icons.x}/>
    </button>
    <div>
      <input
        aria-label="New archer's score"
        inputmode="numeric"
        value={edit @newcomer.score}
        required
      />
    </div>
    if shows_par { <small class="par muted">{par_text(none)}</small> }
  </div>
}
