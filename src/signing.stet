// A witness signs their club's sheet, or sends it back.
import calls { Seen }
import server/backend { ServerZone, Tx, User }
import ./access
import ./access { Viewer }
import ./account
import ./alerts
import ./pars
import ./sheets
import ./sheets { Paper }
import ./state { Fixture, Reason, Sheet, Signature, State }

export mutation sign(user: User, edit db: State, edit tx: Tx, zone: ServerZone, seen: Seen<Paper>) {
  // The witness signs just the sheet that they were shown.
  claim if succeeds { is_as_shown(db, seen.value) }

  // All that's saved is its signature, which has nothing from the sheet in it, and perhaps pars.
  claim if succeeds {
    spec key = (seen.value.match_id, seen.value.club_id)
    spec witness = db.names.row(user.id) else ""
    db.differs_only_in_signatures_and_pars(old db)
      and db.signatures.differs_only_at(old db.signatures, key)
      and db.signatures.row(key) == Signature { witness_id: user.id, witness, at: old tx.now }
  }

  // Those are saved if this opens a handicap match, and come from the matches that were open
  // already.
  claim if succeeds {
    spec id = seen.value.match_id
    db.fixtures.row(id) is some(it)
      and if db.seasons.row(it.season_id)?.scoring == :handicap and db.is_signed_by_both(id, it) {
        db.pars.differs_only_at(old db.pars, id)
          and identical(db.pars.row(id), some(pars.of_match(old db, it, zone)))
      } else {
        identical(db.pars, old db.pars)
      }
  }

  // Nobody is mailed unless this opens the match.
  claim before alerts.tell(match_id: about, news: news) {
    about == seen.value.match_id
      and news is :opened
      and (old db).fixtures.row(about) is some(it)
      and (old db).is_signed(about, it.rival_of(seen.value.club_id))
  }

  Paper { match_id, club_id, .. } = seen.value
  viewer = access.viewer(db, user)
  fixture = sheets.fixture_to_work_on(db, viewer, :witness_sheet, match_id, club_id)
  sheet = sheet_with_witness(db, viewer, fixture, seen)
  if not viewer.may_sign(club_id, sheet) {
    fail calls.forbidden("You helped to enter this sheet, so another witness has to sign it.")
  }

  if sheet.cards.is_empty() or sheet.cards.any(card => card.score > fixture.round.max_score) {
    panic("a sheet is checked as it's handed in, and a match's round never changes")
  }

  // This comes before the signature, so that a match can't count toward its own pars.
  if db.is_handicap(fixture) and db.is_signed(match_id, fixture.rival_of(club_id)) {
    db.pars.insert(match_id, pars.of_match(db, fixture, zone))
  }

  signature = Signature { witness_id: user.id, witness: account.name_of(db, user.id), at: tx.now }
  db.add_signature(match_id, club_id, signature)
  if db.is_signed_by_both(match_id, fixture) {
    alerts.tell_both_captains(db, edit tx, match_id, fixture, :opened)
  }
}

export mutation send_back(
  user: User,
  edit db: State,
  edit tx: Tx,
  seen: Seen<Paper>,
  reason: Reason,
) {
  claim if succeeds { is_as_shown(old db, seen.value) }

  // Nothing that an outsider can see changes, and only this club is mailed.
  claim if succeeds {
    db.differs_only_in_secret(old db, seen.value.match_id, seen.value.club_id)
  }

  claim before alerts.tell(club_id: told, match_id: about) {
    told == seen.value.club_id and about == seen.value.match_id
  }

  Paper { match_id, club_id, .. } = seen.value
  viewer = access.viewer(db, user)
  fixture = sheets.fixture_to_work_on(db, viewer, :witness_sheet, match_id, club_id)
  sheet = Sheet { ..sheet_with_witness(db, viewer, fixture, seen), step: :sent_back(reason) }
  db.put_sheet(match_id, club_id, sheet)
  alerts.tell(db, edit tx, club_id, :captain, match_id, :sent_back)
}

// This doesn't call `sheets.paper`, so it would notice if that left something out.
spec fn is_as_shown(db: State, shown: Paper) -> Bool {
  Paper { match_id, club_id, .. } = shown
  sheet = db.sheet(match_id, club_id) else return false

  // A new field won't compile until it's listed here.
  Sheet { shot_on, cards, remarks, authors: _, step: _, moves: _ } = sheet
  shown.shot_on == shot_on and shown.remarks == remarks and is_permutation(shown.cards, cards)
}

// Returns the sheet if it's waiting for a witness, and is just as this one was shown it.
fn sheet_with_witness(db: State, viewer: Viewer, fixture: Fixture, seen: Seen<Paper>) -> Sheet {
  Paper { match_id, club_id, .. } = seen.value
  with_captain = "This sheet is with the captain, so there's nothing to witness yet."
  sheet = access.own_sheet(db, viewer, match_id, club_id) else fail calls.invalid(with_captain)
  if sheet.step is not :with_witness { fail calls.invalid(with_captain) }
  if sheets.lapse_of(db, match_id, fixture, sheet) is some(lapse) {
    fail calls.invalid("{lapse.reason} The captain has to hand it in again.")
  }

  changed = "The captain has changed this sheet since you saw it. Please check it again."
  seen.check_unchanged(sheets.paper(match_id, club_id, sheet), message: changed)
  sheet
}
