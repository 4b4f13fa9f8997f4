// Tells a customer that the desk has written. The mail has only a link, so nothing that's said on a
// case leaves the app.
import error
import json { Json }
import smtp
import server/backend { Tx }
import server/jobs
import server/mail
import ./mail_settings
import ./mail_settings { Mailer }
import ./state { CaseNumber, database }

data Notice { customer_id: Text, number: CaseNumber }

Notice is Json { is_saved = true }

data News {}

News is jobs.Queue {
  name = "case_news"
  Value = Notice
}

// Call this in the change that has the news, so that a crash can't save one without the other.
pub fn tell_customer(edit tx: Tx, customer_id: Str, number: CaseNumber) {
  News {}.add(edit tx, customer_id, Notice { customer_id, number })
}

// Sends the mail until the server stops. account_mail.stet logs what's wrong with the settings.
pub fn send_news() {
  (mailer, site_url) = (mail_settings.mailer(), mail_settings.site_url()) catch _ { return }
  News {}.run_calls(database, :one_peer, job => send(mailer, site_url, job))
}

fn send(mailer: Mailer, site_url: Href, job: jobs.Job<Notice>) {
  Notice { customer_id, number } = job.value
  customer = database.members().get(customer_id) else return
  if customer.disabled { return }
  address = smtp.Address.parse_international(customer.name)
    else fail jobs.give_up(error.other("bad address"))
  link: Href = "{site_url}/cases/{number}"
  message = smtp.Mail {
    sender: smtp.Mailbox { name: "Booklet Desk", address: mailer.sender },
    to: [smtp.Mailbox { name: "", address }],
    subject: "Support has replied about your booklet (case {number})",
    text: "{link}\n\nOpen that link to read our reply, and to write back.\n",
  }

  jobs.require_sent(mail.try_send_smtp(mailer.relay, job.idempotency_key, message))
}
