// Tells people by email about changes that they'd want to hear of. A letter is queued in the change
// that it's about, so it's sent only if that change is saved. news.stet has the words.
import error
import json { Json }
import smtp
import server/backend { Tx }
import server/jobs
import server/mail
import ./mail_settings { Mailer }
import ./roles { Role }
import ./state { database }

// `own_news` has the parts of `text` that are about nobody else.
data Letter { user_id: Text, text: Text, own_news: List<Text> = [] }

Letter is Json { is_saved = true }

data Letters {}

Letters is jobs.Queue {
  name = "letters"
  Value = Letter
}

pub fn tell(edit tx: Tx, user_id: Str, text: Str) {
  queue(edit tx, Letter { user_id, text, own_news: [text] })
}

pub fn tell_organizers(edit tx: Tx, text: Str) {
  organizers = tx.members.list().items.filter(member => member.role >= Role.organizer.rank())
  for organizer in organizers { queue(edit tx, Letter { user_id: organizer.id, text }) }
}

// For someone who is no longer an organizer, and may still have a letter waiting.
pub fn drop_news_of_others(edit tx: Tx, user_id: Str) {
  own_news = take_waiting(edit tx, user_id).flat_map(it => copy it.own_news)
  if not own_news.is_empty() {
    queue(edit tx, Letter { user_id, text: own_news.join("\n\n"), own_news })
  }
}

// Each letter is retried by itself, so an old one could arrive after one that says the opposite.
// So a letter takes the place of any that's still waiting, and begins with its news.
fn queue(edit tx: Tx, letter: Letter) {
  merged = take_waiting(edit tx, letter.user_id) + [letter]
  Letters {}.add(edit tx, letter.user_id, Letter {
    user_id: letter.user_id,
    text: merged.map(it => copy it.text).join("\n\n"),
    own_news: merged.flat_map(it => copy it.own_news),
  })
}

fn take_waiting(edit tx: Tx, user_id: Str) -> List<Letter> {
  var taken = List<Letter>()
  while Letters {}.first_for(tx, user_id) is some(waiting) {
    taken.push(waiting.value)
    Letters {}.cancel(edit tx, waiting)
  }

  taken
}

// Sends the letters until the server stops. account_mail.stet logs what's wrong with the settings.
pub fn send_all() {
  mailer = mail_settings.mailer() catch _ { return }
  site_url = mail_settings.site_url() catch _ { return }

  // A letter that has been replaced may already be on its way, so the next one waits for it.
  options = jobs.Options { max_concurrent_per_owner: 1 }
  Letters {}.run_calls(
    database,
    :one_peer,
    letter => send(mailer, site_url, letter),
    options: options,
  )
}

fn send(mailer: Mailer, site_url: Href, letter: jobs.Job<Letter>) {
  member = database.members().get(letter.value.user_id) else return
  if member.disabled { return }
  address =
    smtp.Address.parse_international(member.name) else fail jobs.give_up(error.other("bad address"))
  message = smtp.Mail {
    sender: smtp.Mailbox { name: "", address: mailer.sender },
    to: [smtp.Mailbox { name: "", address }],
    subject: "News from the pancake booth",
    text: "{letter.value.text}\n\nThe latest is always at {site_url}\n",
  }

  jobs.require_sent(mail.try_send_smtp(mailer.relay, letter.idempotency_key, message))
}
