// What the secretary can do about a match that isn't finished.
import calls
import widgets/dialog
import widgets/menus
import ../../src/matches { MatchPage }
import ../../src/moving
import ./layout { DialogButtons }
import ./season_forms { WeekField }

pub view OversightMenu(page: MatchPage) {
  live decision = calls.deciding_on(page.terms)
  var is_moving = false

  <menus.Menu>
    view label() { "Oversee" }
    if page.can_move {
      <menus.MenuItem on.click={@is_moving = true}>"Move to another week"</menus.MenuItem>
    }
  </menus.Menu>
  if @is_moving {
    <dialog.Dialog aria-label="Move the match" on.close={@is_moving = false}>
      <h2>"Move the match"</h2>
      <form
        on.submit={
          await Server.moving.set_week(@decision.seen, form)
          @is_moving = false
        }
      >
        <WeekField label="New week"/>
        <DialogButtons accept="Move" on.cancel={@is_moving = false}/>
      </form>
    </dialog.Dialog>
  }
}
