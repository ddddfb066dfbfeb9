// A mail relay that a test plays by hand, one answer at a time. The scenes' own relay can only
// refuse a mail before its body, and can't pause while the test changes the case.
import server/scenarios { Reply, kill, listen_at, start, wait, write }

// The line that ends a mail's body.
pub const last_line: Str = "\r\n.\r\n"

// Each answer that a relay gives up to the end of a mail, and what the server says next.
const conversation: [(Str, Str)] = [
  ("250-relay\r\n250 STARTTLS", "STARTTLS"),
  ("220 go ahead", "EHLO"),
  ("250 relay", "MAIL FROM"),
  ("250 ok", "RCPT TO"),
  ("250 ok", "DATA"),
  ("354 go ahead", last_line),
]

// Restarts the server, so that it mails through this relay.
pub fn use_relay_by_hand() {
  kill()
  start(["SMTP=127.0.0.1:2525"])
  listen_at("relay", 2525)
}

// Returns what the server says next.
pub fn say(answer: Str) -> List<Reply> { write("relay", "{answer}\r\n", 5s) }

// Answers until the server has said `last`. Returns all that the server said after its greeting, or
// none if it doesn't call within 5 seconds.
pub fn play_relay_until(last: Str) -> Text? {
  listen_at("relay", 2525)
  if say("220 relay")[0].end is :refused { return none }
  var heard = ""
  for (answer, next) in conversation {
    said = say(answer)[0].body
    expect said.contains(next)
    heard.add(said)
    if next == last { break }
  }

  heard
}

pub fn end_mail(answer: Str) { expect say(answer)[0].body.contains("QUIT") }

// Returns false if no mail was begun.
pub fn reject_mail_after_body() -> Bool {
  if play_relay_until(last_line) is none { return false }
  end_mail("554 5.7.1 message rejected")
  true
}

// Returns whom the relay was to send it to, and what it said.
pub fn accept_mail() -> Text {
  heard = play_relay_until(last_line) else panic("no mail was begun")
  end_mail("250 queued")
  wait(1s)
  heard
}
