// An organizer's request to work a little longer, as the volunteer sees it.
import calls
import time
import widgets/toasts
import ../../share/booth { Job }
import ../../share/wording
import ../../src/requests { Question }

pub view QuestionCard(question: Question, date: time.Date, job: Job) {
  live decision = calls.deciding_on(question)
  live span = question.extra.span

  action answer(is_yes: Bool) {
    skip if running

    await Server.requests.answer(@decision.seen, is_yes)
    toasts.show(
      if is_yes {
        "Thank you! Those hours are confirmed."
      } else {
        "That's fine. Your shifts stay as they are."
      }
    )
  }

  <div class="question">
    <hgroup>
      <h2>"Could you {wording.extension(question.shifts, @span)} on {wording.day(date)}?"</h2>
      <p>
        "{job.name} is short from {wording.span(@span)}. That would make it {wording.hour_count(question.hours_in_all)}."
      </p>
    </hgroup>
    <div class="row">
      <button class="primary" on.click={answer(true)}>"Yes, I can"</button>
      <button on.click={answer(false)}>"Sorry, I can't"</button>
    </div>
  </div>
}
