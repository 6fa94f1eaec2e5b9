// Mail that tells a club's officers when a match needs them, or has opened. It never has a score in
// it, since a mailbox isn't sealed.
import json { Json }
import smtp
import server/backend { Tx }
import server/jobs
import server/mail
import ./clubs
import ./fixtures
import ./mail_settings
import ./mail_settings { Mailer }
import ./state { database, Fixture, Post, State }

data Alert { person_id: Text, match_id: Text, subject: Text }

Alert is Json { is_saved = true }

data Alerts {}

Alerts is jobs.Queue {
  name = "alerts"
  Value = Alert
}

pub table News | headline: Str {
  to_sign      | "a sheet is ready for you to sign"
  sent_back    | "your witness has sent the sheet back"
  proposed     | "another week has been proposed"
  moved        | "the match has moved to another week"
  opened       | "the result is in"
}

// The mail is queued in the caller's change, so it's only sent if that's saved.
pub fn tell(db: State, edit tx: Tx, club_id: Str, post: Post, match_id: Str, news: News) {
  claim never uses State.read_sheet
  claim never uses State.read_squad

  // Nobody is mailed but those who hold that post in that club.
  claim before queue(alert: alert) {
    db.places.row(alert.person_id) is some(it) and it.club_id == club_id and it.post == post
  }

  claim never uses jobs.Queue.add except [queue]

  subject = "{fixtures.title(db, fixtures.find(db, match_id))}: {news.headline}"
  for person_id in clubs.holders_of(db, club_id, post) {
    if person_id != tx.user_id {
      queue(edit tx, club_id, Alert { person_id, match_id, subject })
    }
  }
}

fn queue(edit tx: Tx, club_id: Str, alert: Alert) { Alerts {}.add(edit tx, club_id, alert) }

pub fn tell_both_captains(db: State, edit tx: Tx, match_id: Str, fixture: Fixture, news: News) {
  tell(db, edit tx, fixture.first, :captain, match_id, news)
  tell(db, edit tx, fixture.second, :captain, match_id, news)
}

// Sends until the server stops. account_mail.stet logs what's wrong with the settings.
pub fn send_queued() {
  (mailer, site_url) = (mail_settings.mailer(), mail_settings.site_url()) catch _ { return }
  Alerts {}.run_calls(database, :one_peer, job => send(mailer, site_url, job))
}

fn send(mailer: Mailer, site_url: Href, job: jobs.Job<Alert>) {
  claim never uses State.read_sheet

  member = database.members().get(job.value.person_id) else return
  address = smtp.Address.parse_international(member.name) else return
  if member.disabled { return }
  link: Href = "{site_url}/matches/{job.value.match_id}"
  message = smtp.Mail {
    sender: smtp.Mailbox { name: "Archery Between Islands", address: mailer.sender },
    to: [smtp.Mailbox { name: "", address }],
    subject: job.value.subject,
    text: "{job.value.subject}.\n\n{link}\n",
  }

  jobs.require_sent(mail.try_send_smtp(mailer.relay, job.idempotency_key, message))
}
