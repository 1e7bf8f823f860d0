// Tells a developer by email when a dispatcher objects to their name, or the registrar decides on
// it. The reasons stay behind the link.
import error
import json { Json }
import smtp
import server/backend { Tx }
import server/jobs
import server/mail
import ./account_mail
import ./mail_settings { Mailer }
import ./state { database, Deed, Proposal }

data News { developer_id: Text, proposal_id: Text, headline: Text }
News is Json { is_saved = true }

data Outbox {}

Outbox is jobs.Queue {
  name = "news"
  Value = News
}

// The names in one submission that were approved together.
data Digest { developer_id: Text, submission_id: Text, names: List<Text> }
Digest is Json { is_saved = true }

data DigestOutbox {}

DigestOutbox is jobs.Queue {
  name = "digests"
  Value = Digest
}

// The mail is queued in the change that it reports, so neither is saved without the other.
pub fn queue(edit tx: Tx, id: Str, proposal: Proposal, deed: Deed) {
  headline: Text = match deed {
    :set_status(:approved) => "{proposal.name} has been approved"
    :set_status(:rejected) => "{proposal.name} has been rejected"
    :answered(_, _, :object) => "A dispatcher objects to {proposal.name}"
    else => return
  }

  news = News { developer_id: proposal.developer_id, proposal_id: id, headline }
  Outbox {}.add(edit tx, proposal.developer_id, news)
}

pub fn queue_digest(edit tx: Tx, developer_id: Str, submission_id: Str, names: List<Text>) {
  DigestOutbox {}.add(edit tx, developer_id, Digest { developer_id, submission_id, names })
}

// These two run until the server stops. account_mail logs what's wrong with the settings.
pub fn send_queued() {
  (mailer, site_url) = account_mail.read_settings() catch _ { return }
  Outbox {}.run_calls(database, :one_peer, job => {
    News { developer_id, proposal_id, headline } = job.value
    link: Href = "{site_url}/proposals/{proposal_id}"
    send(mailer, job.idempotency_key, developer_id, headline, "{headline}.\n\n{link}\n")
  })
}

pub fn send_digests() {
  (mailer, site_url) = account_mail.read_settings() catch _ { return }
  DigestOutbox {}.run_calls(database, :one_peer, job => {
    Digest { developer_id, submission_id, names } = job.value
    headline = "{names.size.with_noun("street name has", "street names have")} been approved"
    link: Href = "{site_url}/submissions/{submission_id}"
    text = "{headline}:\n\n{names.join("\n")}\n\n{link}\n"
    send(mailer, job.idempotency_key, developer_id, headline, text)
  })
}

fn send(mailer: Mailer, key: Str, developer_id: Str, subject: Str, text: Str) {
  developer = database.members().get(developer_id) else return
  if developer.disabled { return }

  address = smtp.Address.parse_international(developer.name)
    else fail jobs.give_up(error.other("bad address"))
  message = smtp.Mail {
    sender: smtp.Mailbox { name: "Street Names", address: mailer.sender },
    to: [smtp.Mailbox { name: "", address }],
    subject,
    text,
  }

  with mail.Transport = mailer.relay { jobs.require_sent(mail.try_send(key, message)) }
}
