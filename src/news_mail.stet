// Tells a developer by email when a dispatcher objects to their name, or the registrar decides on
// it. The reasons stay behind the link.
import error
import json { Json }
import smtp
import server/backend { Tx }
import server/jobs
import server/mail
import ./account_mail
import ./mail_settings { Mailer }
import ./state { database, Deed, Proposal }

data News { developer_id: Text, proposal_id: Text, headline: Text }
News is Json { is_saved = true }

data Outbox {}

Outbox is jobs.Queue {
  name = "news"
  Value = News
}

// The mail is queued in the change that it reports, so neither is saved without the other.
pub fn queue(edit tx: Tx, id: Str, proposal: Proposal, deed: Deed) {
  headline: Text = match deed {
    :set_status(:approved) => "{proposal.name} has been approved"
    :set_status(:rejected) => "{proposal.name} has been rejected"
    :answered(_, _, :object) => "A dispatcher objects to {proposal.name}"
    else => return
  }

  news = News { developer_id: proposal.developer_id, proposal_id: id, headline }
  Outbox {}.add(edit tx, proposal.developer_id, news)
}

// Runs until the server stops. account_mail logs what's wrong with the settings.
pub fn send_queued() {
  (mailer, site_url) = account_mail.read_settings() catch _ { return }
  Outbox {}.run_calls(database, :one_peer, job => send(mailer, site_url, job))
}

fn send(mailer: Mailer, site_url: Href, job: jobs.Job<News>) {
  developer = database.members().get(job.value.developer_id) else return
  if developer.disabled { return }

  address = smtp.Address.parse_international(developer.name)
    else fail jobs.give_up(error.other("bad address"))
  link: Href = "{site_url}/proposals/{job.value.proposal_id}"
  message = smtp.Mail {
    sender: smtp.Mailbox { name: "Street Names", address: mailer.sender },
    to: [smtp.Mailbox { name: "", address }],
    subject: job.value.headline,
    text: "{job.value.headline}.\n\n{link}\n",
  }

  with mail.Transport = mailer.relay {
    jobs.require_sent(mail.try_send(job.idempotency_key, message))
  }
}
