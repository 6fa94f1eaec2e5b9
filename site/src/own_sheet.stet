// A club's own sheet, which only its members see until the match opens.
import calls
import drafts
import icons { Icon }
import locale
import widgets/dialog
import ../../src/matches { Match }
import ../../src/sheets { OwnSheet, Paper }
import ../../src/signing
import ./dates
import ./layout { DialogButtons, Field }
import ./sheet_editor { SheetEditor, draft_name }

pub view OwnSheetCard(fixture: Match, club_id: Text) {
  live answer = Server.sheets.own(fixture.id)
  var is_correcting = drafts.exists(draft_name(club_id))

  sheet = @answer else return

  if sheet.paper is none and fixture.stage is :walkover | :called_off { return }

  <div class="card stack own-sheet">
    <hgroup>
      <h2>"Your club's sheet"</h2>
      <p>
        <Icon name={icons.eye_off}/>
        " Nobody outside your club sees this until both sheets are signed."
      </p>
    </hgroup>
    <Progress sheet={sheet} fixture={fixture}/>
    if sheet.editor is some(editor) and (sheet.step is not :with_witness or @is_correcting) {
      <SheetEditor
        match_id={fixture.id}
        club_id={sheet.club_id}
        round={fixture.round}
        editor={editor}
        pars={sheet.pars}
        on.saved={@is_correcting = false}
      />
    } else if sheet.paper is some(paper) {
      <PaperScores paper={paper}/>
      if sheet.editor is not none {
        <div><button on.click={@is_correcting = true}>"Make a correction"</button></div>
      }
      if sheet.may_send_back { <Witnessing paper={paper} may_sign={sheet.may_sign}/> }
    }
  </div>
}

view Progress(sheet: OwnSheet, fixture: Match) {
  if sheet.signed is some(signed) {
    <p class="signed">
      <span class="seal"><Icon name={icons.lock}/></span>
      <span>
        "Signed by {signed.witness} on {locale.moment_date(signed.at)}. It can't be changed."
      </span>
    </p>
    return
  }

  if fixture.stage is :walkover | :called_off { return }
  match sheet.step {
    :sent_back(reason) => <p class="alert warning">"The witness sent this back: “{reason}”"</p>
    :with_witness => if sheet.may_sign {
      <p class="alert primary">
        "Check these against the scores that you saw shot, and then sign."
      </p>
    } else if not sheet.witnesses.is_empty() {
      <p class="alert">"Waiting for {locale.list(sheet.witnesses, :disjunction)} to sign."</p>
    }
    :draft => if fixture.stage is :upcoming {
      <p class="alert">"Your captain can enter scores from {dates.day_text(fixture.week)}."</p>
    } else if sheet.editor is none {
      <p class="alert">"Your captain hasn't handed this to a witness yet."</p>
    }
  }
  if sheet.witnesses.is_empty() {
    <p class="alert warning">
      <span>
        "Your club has no witness who can sign this. A captain can appoint one on "
        <a href="/clubs/{sheet.club_id}">"the club's page"</a>
        "."
      </span>
    </p>
  }
}

view PaperScores(paper: Paper) {
  <ol class="paper">
    for card in paper.cards key card.archer_id {
      <li><span class="name">{card.name}</span><span class="total">"{card.score}"</span></li>
    }
  </ol>
  <p class="muted">
    "Shot on {dates.day_text(paper.shot_on)}."
    if not paper.remarks.is_blank() { " “{paper.remarks}”" }
  </p>
}

view Witnessing(paper: Paper, may_sign: Bool) {
  live decision = calls.deciding_on(paper)
  var is_sending_back = false

  action sign() {
    skip if running

    detail =
      "You're saying that you saw these scores shot. Once it's signed, nobody can change the sheet."
    if await dialog.confirm("Sign this sheet?", detail, accept: "Sign and seal") {
      await Server.signing.sign(@decision.seen)
    }
  }

  if not may_sign {
    <p class="alert warning">
      "You helped to enter this sheet, so another witness has to sign it."
    </p>
  }
  <div class="row">
    <button class="end" on.click={@is_sending_back = true}>"Send back"</button>
    if may_sign {
      <button class="primary" on.click={sign()}>
        <Icon name={icons.signature}/>"Sign as witness"
      </button>
    }
  </div>
  if @is_sending_back {
    <dialog.Dialog aria-label="Send the sheet back" on.close={@is_sending_back = false}>
      <h2>"Send the sheet back"</h2>
      <form on.submit={await Server.signing.send_back(@decision.seen, form)}>
        <Field label="What needs correcting?" name="reason" required autocomplete="off"/>
        <DialogButtons accept="Send to captain" on.cancel={@is_sending_back = false}/>
      </form>
    </dialog.Dialog>
  }
}
