// A member's own shifts and offers, and the hours that still need someone.
import calls
import widgets/dialog
import ../../share/booth { Job }
import ../../share/terms { Shift, total_hours }
import ../../share/wording
import ../../src/account
import ../../src/days { Day }
import ../../src/fair
import ../../src/jobs
import ../../src/offers { OwnOffer }
import ../../src/requests
import ./help_wanted { HelpWanted }
import ./layout { Shell }
import ./offer_forms { OfferEditor }
import ./question_card { QuestionCard }

view HomeScreen() at "/" in Shell {
  live details = await Server.fair.details()
  live all_jobs = await Server.jobs.list()
  live all_days = await Server.days.list()
  live mine = await Server.offers.mine()
  live questions = await Server.requests.mine()
  live is_organizer = await Server.account.is_organizer()
  live days_to_come = @all_days.filter(day => day.first_open_hour < day.open.to)

  <title>"My shifts"</title>
  <header>
    <hgroup>
      <h1>{@details?.name else "Welcome to the pancake booth"}</h1>
      <p>{@details?.directions else ""}</p>
    </hgroup>
  </header>
  for question in @questions {
    offer = @mine.first_where(it => it.id == question.offer_id) else continue
    job = @all_jobs.first_where(it => it.id == question.extra.job_id) else continue
    <QuestionCard question={question} date={offer.date} job={job}/>
  }
  <div class="columns">
    if not @mine.is_empty() {
      <div class="own">
        <MyShifts mine={@mine} all_jobs={@all_jobs}/>
        <MyOffers mine={@mine} all_days={@days_to_come} all_jobs={@all_jobs}/>
      </div>
    }
    <div class="stack">
      <h2>"Where help is needed"</h2>
      for day in @days_to_come { <HelpWanted day={day} all_jobs={@all_jobs}/> }
      if @days_to_come.is_empty() {
        <div class="empty">
          <p>"There are no fair days coming up."</p>
          if @is_organizer {
            <a class="button primary" href="/setup">"Set up the booth"</a>
          }
        </div>
      }
    </div>
  </div>
}

view MyShifts(mine: [OwnOffer], all_jobs: [Job]) {
  live total = mine.sum(offer => total_hours(offer.shifts))

  <div class="stack">
    <div class="row">
      <h2>"Your shifts"</h2>
      if @total > 0 {
        <span class="muted end">"{wording.hour_count(@total)} in all. Thank you!"</span>
      }
    </div>
    if @total == 0 {
      <p class="empty">"A shift will appear here once an organizer confirms it."</p>
    }
    for offer in mine {
      for shift in offer.shifts key shift.span.from {
        job = all_jobs.first_where(it => it.id == shift.job_id) else continue
        <Ticket offer={offer} shift={shift} job={job}/>
      }
    }
  </div>
}

view Ticket(offer: OwnOffer, shift: Shift, job: Job) {
  <article class="ticket hue-{job.hue}">
    <p><small>{wording.day(offer.date)}</small><strong>{wording.span(shift.span)}</strong></p>
    <p><strong>{job.name}</strong><small>{job.duties}</small></p>
  </article>
}

view MyOffers(mine: [OwnOffer], all_days: [Day], all_jobs: [Job]) {
  live standing =
    mine.filter(offer => not offer.is_withdrawn and all_days.any(day => day.date == offer.date))

  if not @standing.is_empty() {
    <div class="stack">
      <h2>"Your offers"</h2>
      <ul class="list offers">
        for offer in @standing {
          day = all_days.first_where(it => it.date == offer.date) else continue
          <OfferItem offer={offer} day={day} all_jobs={all_jobs}/>
        }
      </ul>
    </div>
  }
}

view OfferItem(offer: OwnOffer, day: Day, all_jobs: [Job]) {
  live decision = calls.deciding_on(offer)
  live when = "{wording.weekday(offer.date)}, {wording.span(offer.terms.window)}"
  var is_editing = false

  action withdraw() {
    skip if running

    detail = if offer.shifts.is_empty() { "" } else { "You'll give up its confirmed shifts too." }
    if await dialog.confirm(
      "Withdraw your offer for {@when}?",
      detail: detail,
      accept: "Withdraw it",
      is_destructive: true,
    ) {
      await Server.offers.withdraw(@decision.seen)
    }
  }

  <li>
    <div>
      <p>{wording.offer(offer.terms, all_jobs)}</p>
      <small>
        "{wording.day(offer.date)} · {total_hours(offer.shifts)} of {wording.hour_count(offer.terms.hours())} confirmed"
      </small>
    </div>
    if day.first_open_hour < offer.terms.window.to {
      <button class="small" aria-label="Change {@when}" on.click={@is_editing = true}>
        "Change"
      </button>
      <button class="ghost small" aria-label="Withdraw {@when}" on.click={withdraw()}>
        "Withdraw"
      </button>
    }
    if @is_editing {
      <OfferEditor offer={offer} day={day} all_jobs={all_jobs} on.close={@is_editing = false}/>
    }
  </li>
}
