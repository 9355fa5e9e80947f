// The mail that's waiting to be sent. A job only names who and what, and its mail is written as
// it's sent. So one that's held up never says that a visit is on when it's off, and never reaches
// someone who has moved out.
import error
import json { Json }
import logging
import smtp
import server/jobs
import server/mail
import server/saved_state { Tx }
import ../share/flat { Flat }
import ../share/notice_hours { NoticeHours }
import ./letter_facts
import ./mail_settings { Mailer }
import ./state { database }

// The last three hold their own facts, which may have left the State by the time that they're sent.
pub type Topic =
  | repair(Text)
  | visit(Text)
  | new_details(visit_id: Text)
  | added_flats(visit_id: Text, flats: List<Flat>, has_new_details: Bool)
  | request(request_id: Text)
  | answers(repair_id: Text, request_id: Text)
  | invitation(flat: Flat, name: Text, email: Text)
  | new_notice(flat: Flat, from: NoticeHours, to: NoticeHours)
  | request_ended(flat: Flat, title: Text, times: List<Text>)

Topic is Json { is_saved = true }

data Item { to: Text, topic: Topic }
Item is Json { is_saved = true }

data Outbox {}

// Waiting mail is saved under this name, so it has to stay.
Outbox is jobs.Queue {
  name = "news"
  Value = Item
}

pub fn add(edit tx: Tx, member_id: Str, topic: Topic) {
  Outbox {}.add(edit tx, member_id, Item { to: member_id, topic })
}

// Sends the mail until the server stops.
pub fn send_queued() {
  (mailer, site_url) = (mail_settings.mailer(), mail_settings.site_url()) catch e {
    logging.warn("nobody is emailed about visits, since mail can't be sent: {e}")
    return
  }

  // A visit may be months off, and a refusal may only mean that a mailbox is full today.
  options = jobs.Options { give_up: :not_ever }
  Outbox {}.run_calls(
    database,
    :one_peer,
    job => send(mailer, site_url, job.value),
    options: options,
  )
}

fn send(mailer: Mailer, site_url: Href, item: Item) {
  member = database.members().get(item.to) else return
  letter = letter_facts.write(database.state(), member, item.topic, Clock.now()) else return
  address =
    smtp.Address.parse_international(member.name) else fail jobs.give_up(error.other("bad address"))
  message = smtp.Mail {
    sender: smtp.Mailbox { name: "", address: mailer.sender },
    to: [smtp.Mailbox { name: "", address }],
    subject: letter.subject,
    text: "{letter.text}\n\n{site_url}\n",
  }

  with mail.Transport = mailer.relay { jobs.require_sent(mail.try_send("", message)) }
}
