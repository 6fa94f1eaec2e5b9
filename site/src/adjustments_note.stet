// The secretary's changes to the points, under the table.
import widgets/dialog
import ../../src/adjustments { Listed }
import ../../src/clubs { Badge }
import ./layout { DialogButtons, Field }
import ./season_forms { ClubField }

pub view AdjustmentList(adjustments: [Listed]) {
  if adjustments.is_empty() { return }

  <ul class="adjustments" aria-label="Adjustments">
    for it in adjustments {
      sign = if it.points > 0 { "+" } else { "−" }
      <li>"* {it.club} {sign}{it.points.abs()}: {it.reason}"</li>
    }
  </ul>
}

pub view AdjustButton(season_id: Text, clubs: [Badge]) {
  var is_open = false

  <button class="end" on.click={@is_open = true}>"Adjust points"</button>
  if @is_open {
    <dialog.Dialog aria-label="Adjustment" on.close={@is_open = false}>
      <h2>"Adjust a club's points"</h2>
      <p class="muted">"This is shown under the table for good. To undo one, add its opposite."</p>
      <form
        on.submit={
          await Server.adjustments.add(season_id, form)
          @is_open = false
        }
      >
        <div class="fields">
          <ClubField label="Which club" name="club_id" clubs={clubs}/>
          <Field
            label="Points to add"
            name="points"
            type="number"
            placeholder="-2 takes two away"
            required
          />
        </div>
        <Field label="Reason" name="reason" required autocomplete="off"/>
        <DialogButtons accept="Post adjustment" on.cancel={@is_open = false}/>
      </form>
    </dialog.Dialog>
  }
}
