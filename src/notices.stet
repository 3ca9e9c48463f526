// The emails that tell someone that a plate needs them. None has an answer in it.
import error
import json { Json }
import smtp
import server/backend { Tx }
import server/jobs
import server/mail
import server/members { Member }
import ./account
import ./mail_settings { Mailer }
import ./plate { Plate }
import ./progress
import ./roles { Role }
import ./state { database, State }
import ./turns { Task }

pub type News = your_turn | agreed | locked | canceled

data Notice { plate_id: Text, user_id: Text, news: News }

Notice is Json { is_saved = true }

data Notices {}

Notices is jobs.Queue {
  name = "notices"
  Value = Notice
}

// Queues an email, in the change that it's about. Nobody is told of what they did themselves, and
// someone who has no password yet gets only their invitation.
pub fn tell(edit tx: Tx, user_id: Str, plate_id: Str, news: News) {
  // `spelling.send` claims what it passes here, and nothing else gets into the queue.
  claim before enqueue(_, notice) { notice == Notice { plate_id, user_id, news } }
  claim never uses jobs.Queue.add except [enqueue]

  if user_id == tx.user_id or tx.members.get(user_id)?.invited != false { return }
  enqueue(edit tx, Notice { plate_id, user_id, news })
}

// A claim can read this function's notice, but not the library's.
fn enqueue(edit tx: Tx, notice: Notice) { Notices {}.add(edit tx, notice.user_id, notice) }

pub fn tell_relatives(edit tx: Tx, plate_id: Str, plate: Plate, news: News) {
  tell(edit tx, plate.spellers.first, plate_id, news)
  tell(edit tx, plate.spellers.second, plate_id, news)
}

// Sends the emails until the server stops. account_mail.stet logs what's wrong with the settings.
pub fn send_all() {
  (mailer, site_url) = (mail_settings.mailer(), mail_settings.site_url()) catch _ { return }
  Notices {}.run_calls(database, :one_peer, job => send(mailer, site_url, job.value))
}

fn send(mailer: Mailer, site_url: Href, notice: Notice) {
  member = database.members().get(notice.user_id) else return
  (subject, text) =
    compose(database.state(), site_url, member, notice.plate_id, notice.news) else return
  address =
    smtp.Address.parse_international(member.name) else fail jobs.give_up(error.other("bad address"))
  email = smtp.Mail {
    sender: smtp.Mailbox { name: "Spelled Twice Before Firing", address: mailer.sender },
    to: [smtp.Mailbox { name: "", address }],
    subject,
    text,
  }

  jobs.require_sent(mail.try_send_smtp(mailer.relay, "", email))
}

// Returns the subject and the text, or none if the plate has moved on since this was queued.
pub fn compose(db: State, site_url: Href, member: Member, id: Str, news: News) -> (Text, Text)? {
  plate = try db.plates.get(id)
  if member.disabled or not is_still_true(plate, member, news) { return none }

  link: Href = if news == :agreed {
    "{site_url}/plates/{id}/sheet"
  } else {
    "{site_url}/spell/{id}"
  }

  about = if news == :agreed { plate.order.name } else { plate.order.message }
  (subject, text) = try wording(news, turns.of(member.id, plate, db.envelopes_of(id))?.task)
  (
    subject,
    "Dear {account.name_of(db, member.id)},\n\n{plate.occasion.title}: {about}\n\n{text}\n\n{link}\n",
  )
}

fn is_still_true(plate: Plate, member: Member, news: News) -> Bool {
  is_asked = plate.spellers.has(member.id)
  match news {
    :your_turn | :canceled => is_asked
    :agreed => member.role >= Role.painter.rank() and progress.status(plate) == :agreed
    :locked => is_asked and plate.stage == :locked
  }
}

// Nothing is said to someone whose turn is over.
table wording(news: News, task: Task?) -> (Str, Str)? {
  :your_turn | none               => none
  :your_turn | some(:whole_entry) => ("Please spell a plate", "Please type its names and date by yourself. Another relative does the same.")
  :your_turn | some(:new_lines)   => ("Please fill in the rest of a plate", "The painter has added to this plate. Please fill in what's new by yourself. Another relative does the same.")
  :your_turn | some(:retyping)    => ("Please type a line again", "A line isn't agreed yet, so you're both asked to check it and type it again.")
  :agreed    | _                  => ("An inscription is agreed", "Both relatives agree on every line. It's ready for you to read and lock.")
  :locked    | _                  => ("The inscription is locked", "It will be painted as you both typed it. Thank you.")
  :canceled  | _                  => ("The plate has been canceled", "There's nothing more for you to do.")
}
