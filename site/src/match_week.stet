// Agreeing or setting another week for a match.
import calls
import widgets/dialog
import ../../src/matches { MatchPage }
import ../../src/moving
import ./dates
import ./layout { DialogButtons }
import ./season_forms { WeekField }

pub view ProposalNotice(page: MatchPage) {
  live decision = calls.deciding_on(page.terms)

  proposal = page.terms.proposal else return

  if not page.can_move { return }

  (first, second) = (page.summary.first.club, page.summary.second.club)
  proposer = if proposal.club_id == first.id { first } else { second }

  <div class="alert warning proposal">
    <span>"{proposer.name} would like to move this to {dates.week_text(proposal.week)}."</span>
    if page.is_captain {
      <span class="row">
        <button on.click={await Server.moving.drop_proposal(@decision.seen)}>
          if page.my_club == proposer.id { "Withdraw" } else { "Decline" }
        </button>
        if page.my_club != proposer.id {
          <button class="primary" on.click={await Server.moving.accept(@decision.seen)}>
            "Agree"
          </button>
        }
      </span>
    }
  </div>
}

pub view ProposeButton(page: MatchPage) {
  live decision = calls.deciding_on(page.terms)
  var is_open = false

  <button on.click={@is_open = true}>"Propose another week"</button>
  if @is_open {
    <dialog.Dialog aria-label="Another week" on.close={@is_open = false}>
      <h2>"Another week"</h2>
      <p class="muted">"The match moves once the other club's captain agrees."</p>
      <form
        on.submit={
          await Server.moving.propose(@decision.seen, form)
          @is_open = false
        }
      >
        <WeekField label="New week"/>
        <DialogButtons accept="Propose" on.cancel={@is_open = false}/>
      </form>
    </dialog.Dialog>
  }
}
