// Mail that tells a club's officers when a match needs them or has opened, and its people what a
// secretary has done to it. It never has a score in it, since a mailbox isn't sealed.
import json { Json }
import smtp
import server/backend { Tx }
import server/jobs
import server/mail
import ./clubs
import ./fixtures
import ./mail_settings
import ./mail_settings { Mailer }
import ./state { database, Fixture, Place, Post, State }

data Alert { person_id: Text, match_id: Text, subject: Text }

Alert is Json { is_saved = true }

data Alerts {}

Alerts is jobs.Queue {
  name = "alerts"
  Value = Alert
}

pub table News | headline: Str {
  to_sign      | "a sheet is ready for you to sign"
  sent_back    | "your witness has sent the sheet back"
  proposed     | "another week has been proposed"
  moved        | "the match has moved to another week"
  opened       | "the result is in"
}

// The mail is queued in the caller's change, so it's only sent if that's saved.
pub fn tell(db: State, edit tx: Tx, club_id: Str, post: Post, match_id: Str, news: News) {
  claim never uses State.read_sheet
  claim never uses State.read_squad

  // Nobody is mailed but those who hold that post in that club.
  claim before queue(alert: alert) {
    db.places.row(alert.person_id) is some(it) and it.club_id == club_id and it.post == post
  }

  claim never uses jobs.Queue.add except [queue]

  subject = "{fixtures.title(db, fixtures.find(db, match_id))}: {news.headline}"
  for person_id in clubs.holders_of(db, club_id, post) {
    if person_id != tx.user_id {
      queue(edit tx, club_id, Alert { person_id, match_id, subject })
    }
  }
}

fn queue(edit tx: Tx, club_id: Str, alert: Alert) { Alerts {}.add(edit tx, club_id, alert) }

pub fn tell_both_captains(db: State, edit tx: Tx, match_id: Str, fixture: Fixture, news: News) {
  tell(db, edit tx, fixture.first, :captain, match_id, news)
  tell(db, edit tx, fixture.second, :captain, match_id, news)
}

// Sends until the server stops. account_mail.stet logs what's wrong with the settings.
pub fn send_queued() {
  (mailer, site_url) = (mail_settings.mailer(), mail_settings.site_url()) catch _ { return }
  Alerts {}.run_calls(database, :one_peer, job => send(mailer, site_url, job))
}

fn send(mailer: Mailer, site_url: Href, job: jobs.Job<Alert>) {
  claim never uses State.read_sheet

  member = database.members().get(job.value.person_id) else return
  if member.disabled { return }
  link: Href = "{site_url}/matches/{job.value.match_id}"
  subject = job.value.subject
  send_mail(mailer, job.idempotency_key, member.name, subject, "{subject}.\n\n{link}\n")
}

fn send_mail(mailer: Mailer, key: Str, email: Str, subject: Str, text: Str) {
  address = smtp.Address.parse_international(email) else return
  message = smtp.Mail {
    sender: smtp.Mailbox { name: "Archery Between Islands", address: mailer.sender },
    to: [smtp.Mailbox { name: "", address }],
    subject,
    text,
  }

  jobs.require_sent(mail.try_send_smtp(mailer.relay, key, message))
}

// ## Notices

// Who gets it is settled as it's queued, so a secretary can't stop it by disabling them afterward.
data MailedNotice { email: Text, text: Text }

MailedNotice is Json { is_saved = true }

data MailedNotices {}

MailedNotices is jobs.Queue {
  name = "mailed_notices"
  Value = MailedNotice
}

// Mails the club's people, and the one whom the notice is about. `place` is what they hold or have
// just lost, and has their address even if their account has gone. `text` may add a newcomer's
// address to the notice, so it must never be posted on the board.
pub fn tell_club(db: State, edit tx: Tx, place: Place, text: Str) {
  claim never uses State.read_sheet
  claim never uses State.read_squad

  places = db.places.all_with_key(it => it.club, place.club_id).values()
  var emails = places.filter(it => it.post is not :applicant).map(it => copy it.email)
  if not emails.has(place.email) { emails.push(place.email) }
  for email in emails {
    MailedNotices {}.add(edit tx, place.club_id, MailedNotice { email, text })
  }
}

// Sends until the server stops.
pub fn send_queued_notices() {
  (mailer, site_url) = (mail_settings.mailer(), mail_settings.site_url()) catch _ { return }
  link: Href = "{site_url}/notices"

  // A secretary chooses the names in a notice, and could choose one that no subject may have.
  subject = "A notice about your club"
  MailedNotices {}.run_calls(database, :one_peer, job => {
    send_mail(mailer, job.idempotency_key, job.value.email, subject, "{job.value.text}\n\n{link}\n")
  })
}
