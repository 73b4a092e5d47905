// The mail that tells a household to look at the app, since few people will open it every day. It
// names no unit and no hours, because whoever runs the mail relay could read it.
import smtp
import server/backend { Tx }
import server/jobs
import server/mail
import ./mail_settings
import ./state { database }

// A job holds the id of the resident to write to.
data Nudges {}

Nudges is jobs.Queue { name = "nudges" }

// Skips anyone whose last mail is still on its way.
pub fn add(edit tx: Tx, resident_ids: [Text]) {
  for id in resident_ids {
    if Nudges {}.count_for(tx, id) == 0 { Nudges {}.add(edit tx, id, id) }
  }
}

// Skips nobody, since a mail that's on its way may have been read already.
pub fn add_always(edit tx: Tx, resident_ids: [Text]) {
  for id in resident_ids { Nudges {}.add(edit tx, id, id) }
}

// Sends them until the server stops. account_mail.stet logs what's wrong with the settings.
pub fn send_all() {
  mailer = mail_settings.mailer() catch _ { return }
  site_url = mail_settings.site_url() catch _ { return }
  Nudges {}.run_calls(database, :one_peer, job => send(mailer, site_url, job))
}

fn send(mailer: mail_settings.Mailer, site_url: Href, job: jobs.Job<Text>) {
  resident = database.members().get(job.value) else return
  if resident.disabled { return }
  address = smtp.Address.parse_international(resident.name) else return
  message = smtp.Mail {
    sender: smtp.Mailbox { name: "Upstairs, Downstairs", address: mailer.sender },
    to: [smtp.Mailbox { name: "", address }],
    subject: "There's news from a neighbor",
    text: "A neighbor has something for your household to see.\n\n{site_url}\n",
  }

  jobs.require_sent(mail.try_send_smtp(mailer.relay, job.idempotency_key, message))
}
