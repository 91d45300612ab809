// The mail that asks people to check their rooms again. It's queued with the report that starts
// them waiting, and sent afterward, so the relay can't hold that up.
import error
import json { Json }
import smtp
import extra/text_order
import server/backend { Tx }
import server/jobs
import server/mail
import server/members { Member }
import ./mail_settings { Mailer }
import ./roles { Role }
import ./state { State, database }

// This has the names as they were, so that every try sends the same mail.
data Request { author_id: Text, working_room: Text, rooms: List<NamedRoom> }
data NamedRoom { id: Int, name: Text }

Request is Json { is_saved = true }
NamedRoom is Json

data Requests {}

Requests is jobs.Queue {
  name = "check_again"
  Value = Request
}

// Queues one mail for each author of these complaints, apart from whoever said that a room works.
pub fn ask_authors(db: State, edit tx: Tx, working_room: Int, complaints: [Int]) {
  var by_author = Map<Text, List<NamedRoom>>()
  for serial in complaints {
    complaint = db.complaint(serial)
    room = NamedRoom { id: complaint.room, name: db.place(complaint.room).name }
    by_author.get_or_insert(complaint.author_id, []).push(room)
  }

  for author_id, edit rooms in by_author {
    if author_id == tx.user_id or not may_be_asked(tx.members.get(author_id)) { continue }
    text_order.sort_by(edit rooms, room => room.name)
    request = Request { author_id, working_room: db.place(working_room).name, rooms }
    Requests {}.add(edit tx, author_id, request)
  }
}

fn may_be_asked(member: Member?) -> Bool {
  member is some(it) and not it.disabled and it.role >= Role.teacher.rank()
}

// Runs until the server stops. If mail isn't set up, it drops each request, which would be stale by
// the time that it was. `account_mail.send_links` logs what's wrong with the settings.
pub fn send_requests() {
  Requests {}.run_calls(database, :one_peer, job => {
    (mailer, site_url) = (mail_settings.mailer(), mail_settings.site_url()) catch _ { return }
    send(mailer, site_url, job)
  })
}

// If this fails, it's called again later, by when their rooms may have stopped waiting, or they may
// have been disabled.
fn send(mailer: Mailer, site_url: Href, job: jobs.Job<Request>) {
  if not has_waiting_room(database.state(), job.value) { return }
  author = database.members().get(job.value.author_id) else return
  if not may_be_asked(author) { return }
  address =
    smtp.Address.parse_international(author.name) else fail jobs.give_up(error.other("bad address"))
  message = smtp.Mail {
    sender: smtp.Mailbox { name: "", address: mailer.sender },
    to: [smtp.Mailbox { name: "", address }],
    subject: "The network may be back. Please check again",
    text: request_text(site_url, job.value),
  }

  with mail.Transport = mailer.relay {
    jobs.require_sent(mail.try_send(job.idempotency_key, message))
  }
}

fn has_waiting_room(db: State, request: Request) -> Bool {
  request.rooms.any(room => db.waiting_rooms.has(room.id))
}

fn request_text(site_url: Href, request: Request) -> Text {
  var text = "{request.working_room} is working again, so the network may be back. "
  text.add("Please check again, and say whether it works now in:\n")
  for room in request.rooms {
    link: Href = "{site_url}/places/{room.id}"
    text.add("\n{room.name}\n{link}\n")
  }

  text
}
