// Mail that tells members when voting opens, and when a count gives them a seat or takes one away.
// A recount can come days after the vote, when nobody is watching the page.
import error
import json { Json }
import smtp
import zone
import server/jobs
import server/mail
import server/saved_state { Tx }
import ../share/answering { hours_to_answer }
import ../share/direction { isolated }
import ./access
import ./mail_settings
import ./outcome { Outcome }
import ./paper { Seat }
import ./stages
import ./state { database, State }

// The text is written when it's sent, so a notice that has been held up doesn't give old news.
data Notice { election: Text, member: Text, topic: Topic }
type Topic = voting | seat

Notice is Json { is_saved = true }

data Notices {}

Notices is jobs.Queue {
  name = "notices"
  Value = Notice
}

pub fn announce_voting(edit tx: Tx, election: Str) {
  for voter in tx.members.list().items.filter(access.may_be_mailed) {
    Notices {}.add(edit tx, election, Notice { election, member: voter.id, topic: :voting })
  }
}

// Tells everyone whose seat is different after a count.
pub fn announce_seats(edit tx: Tx, election: Str, before: [Seat], after: [Seat]) {
  for member in Set.of(moved_members(before, after)) {
    Notices {}.add(edit tx, election, Notice { election, member, topic: :seat })
  }
}

// They're in order of id, since the mail's order mustn't tell the order in which seats were won.
fn moved_members(before: [Seat], after: [Seat]) -> List<Text> {
  claim every member: Text {
    result.has(member) == any seat: Seat {
      seat.member == member and before.has(seat) != after.has(seat)
    }
  }

  claim every i in 1..result.size { result[i - 1] <= result[i] }

  changed = (before + after).filter(seat => before.has(seat) != after.has(seat))
  changed.map(seat => seat.member).sorted()
}

// Runs until the server stops.
pub fn send_queued() {
  Notices {}.run_calls(database, :one_peer, job => send(job.value))
}

// If this fails, it's called again later.
fn send(notice: Notice) {
  member = database.members().get(notice.member) else return
  if not access.may_be_mailed(member) { return }
  (subject, news) = wording(database.state(), notice, Clock.now()) else return
  address =
    smtp.Address.parse_international(member.name) else fail jobs.give_up(error.other("bad address"))

  mailer = mail_settings.mailer()
  link: Href = "{mail_settings.site_url()}/elections/{notice.election}"
  message = smtp.Mail {
    sender: smtp.Mailbox { name: "", address: mailer.sender },
    to: [smtp.Mailbox { name: "", address }],
    subject,
    text: "{news}\n\n{link}\n",
  }

  with mail.Transport = mailer.relay { jobs.require_sent(mail.try_send("", message)) }
}

// Gives the subject and the text, or none if there's no longer anything to say.
fn wording(db: State, notice: Notice, now: Moment) -> (Text, Text)? {
  election = try db.elections.get(notice.election)
  title = isolated(election.title)
  match (notice.topic, db.outcomes.get(notice.election)) {
    (:voting, _) if not stages.has_closed(db, notice.election) =>
      ("Voting is open", "{title}: you can now cast your ballot.")
    (:seat, some(outcome)) => {
      seat = outcome.latest.seats().first_where(it => it.member == notice.member)
        else return (
          "There has been a recount",
          "{title}: after a recount, you no longer hold an office.",
        )
      office = isolated(election.offices[seat.race].title)
      news: Text = "{title}: you've been elected {office}."
      ("You've been elected", "{news}\n\n{time_limit(outcome, seat, now)}")
    }
    else => none
  }
}

fn time_limit(decided: Outcome, seat: Seat, now: Moment) -> Text {
  if decided.accepted.has(seat) { return "You've already accepted this seat." }
  until = decided.answer_by(seat)
  if now >= until {
    return "The time to answer has run out, so you've kept this seat."
  }

  date = zone.format("%-d %B %Y at %H:%M UTC", until)
  "You have {hours_to_answer} hours from the count to accept or decline, until {date}. If you don't answer, you keep the seat."
}
