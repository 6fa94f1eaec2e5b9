// What the secretary can do about a match that isn't finished.
import calls
import router
import widgets/dialog
import widgets/menus
import ../../src/matches { MatchPage }
import ../../src/moving
import ../../src/rulings
import ../../src/state { Reason }
import ./layout { DialogButtons, Field }
import ./season_forms { WeekField }

type Choice = move | walkover | call_off

pub view OversightMenu(page: MatchPage) {
  live decision = calls.deciding_on(page.terms)
  var open: Choice? = none

  action remove() {
    skip if running

    season_id = copy page.season.id
    detail = "Any scores that the clubs have entered are deleted with it."
    if await dialog.confirm("Remove this match?", detail, accept: "Remove", is_destructive: true) {
      await Server.rulings.remove(@decision.seen)
      router.replace("/matches?season={season_id}")
    }
  }

  <menus.Menu>
    view label() { "Oversee" }
    if page.can_move {
      <menus.MenuItem on.click={@open = :move}>"Move to another week"</menus.MenuItem>
    }
    if page.terms.ruling is none {
      if page.walkover_claimant is some(club) {
        <menus.MenuItem on.click={@open = :walkover}>"Give {club.name} a walkover"</menus.MenuItem>
      }
      <menus.MenuItem on.click={@open = :call_off}>"Call it off"</menus.MenuItem>
    } else {
      <menus.MenuItem on.click={await Server.rulings.reopen(@decision.seen)}>
        "Reopen it"
      </menus.MenuItem>
    }
    if page.terms.signed_count == 0 {
      <menus.MenuItem on.click={remove()}>"Remove it"</menus.MenuItem>
    }
  </menus.Menu>
  match @open {
    some(:move) => <dialog.Dialog aria-label="Move the match" on.close={@open = none}>
      <h2>"Move the match"</h2>
      <form
        on.submit={
          await Server.moving.set_week(@decision.seen, form)
          @open = none
        }
      >
        <WeekField label="New week"/>
        <DialogButtons accept="Move" on.cancel={@open = none}/>
      </form>
    </dialog.Dialog>
    some(:walkover) => <RulingDialog
      title="Give a walkover"
      effect="The club that signed gets two points, and there are no duels."
      on.rule={
        await Server.rulings.give_walkover(@decision.seen, value)
        @open = none
      }
      on.close={@open = none}
    />
    some(:call_off) => <RulingDialog
      title="Call off the match"
      effect="It won't count in the table for either club."
      on.rule={
        await Server.rulings.call_off(@decision.seen, value)
        @open = none
      }
      on.close={@open = none}
    />
    none => {}
  }
}

view RulingDialog(title: Str, effect: Str, on.rule: Reason, on.close) {
  fn rule(reason: Reason) { await on.rule(reason) }

  <dialog.Dialog aria-label={title} on.close={on.close()}>
    <h2>{title}</h2>
    <p class="muted">
      "{effect} The sheets stay sealed, and your reason goes on the notice board."
    </p>
    <form on.submit={await rule(form)}>
      <Field label="Reason" name="reason" required autocomplete="off"/>
      <DialogButtons accept="Post ruling" on.cancel={on.close()}/>
    </form>
  </dialog.Dialog>
}
