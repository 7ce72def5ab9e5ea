// Reads the mail that the relay has accepted since a checkpoint. People are named by their mailbox,
// as "ann" is for ann@example.com.
import server/scenarios { Checkpoint, OutgoingCall, checkpoint, move_clock, wait }

// A mail that's sent again has the same `id`.
pub data Mail { id: Text, subject: Text, body: Text }

pub fn Mail.lines(self) -> List<Text> { @body.trim_end().lines().map(line => Text(line)) }

// A mail about an account starts with its code, or with a link that ends in it.
pub fn Mail.code(self) -> Text {
  line = @lines()[0]
  Text(line.cut('#').1 else line)
}

fn as_mail(call: OutgoingCall) -> Mail {
  Mail { id: call.header("message-id"), subject: call.header("subject"), body: call.body }
}

// ## What has come so far, oldest first

pub fn all_mail(since: Checkpoint) -> List<Mail> { since.outgoing_calls("MAIL").map(as_mail) }

pub fn mail_to(name: Str, since: Checkpoint) -> List<Mail> {
  since.outgoing_calls("MAIL {name.lower_ascii()}@").map(as_mail)
}

// The first line of the one mail to them, which is all that it has apart from a link.
pub fn text_to(name: Str, since: Checkpoint) -> Text {
  [mail] = mail_to(name, since) else panic("there should be just one")
  expect mail.lines().filter(it => not it.is_blank()).size == 2
  mail.lines()[0]
}

// ## Waiting for it

// Lets the mail so far go.
pub fn from_now() -> Checkpoint {
  wait(10s)
  checkpoint()
}

// Waits for the mail to go, and returns each one's recipient and subject.
pub fn mailed(since: Checkpoint) -> List<Text> {
  wait(10s)
  ["ann", "bo", "cy", "di", "director"].flat_map(name => {
    mail_to(name, since).map(it => "{name}: {it.subject}")
  })
}

// Waits for the mail to go, and returns the code in each invitation to them.
pub fn invitations(name: Str, since: Checkpoint) -> List<Text> {
  wait(10s)
  found = mail_to(name, since).filter(it => it.subject == "You're invited")
  expect found.all(it => it.lines()[0].has('#'))
  found.map(it => it.code())
}

// Skips a long outage. The server goes on trying to send, at the start and at the end.
pub fn let_pass(time: Duration) {
  wait(1m)
  move_clock(time)
  wait(1m)
}
