// The days of the fair, on the setup screen.
import calls
import icons { Icon }
import router
import time
import widgets/dialog
import ../../share/hours { Span }
import ../../share/wording
import ../../src/days { Day }
import ./layout { Field }
import ./parts { DialogButtons, HourSelect }

pub view DayList(all_days: [Day]) {
  var is_adding = false

  <section class="card stack">
    <header class="row">
      <h2>"Days"</h2>
      <button class="end" on.click={@is_adding = true}><Icon name={icons.plus}/>"Add a day"</button>
    </header>
    if all_days.is_empty() { <p class="empty">"When is the booth open?"</p> }
    <ul class="list days">
      for day in all_days { <DayRow day={day}/> }
    </ul>
  </section>
  if @is_adding {
    <NewDayDialog all_days={all_days} on.close={@is_adding = false}/>
  }
}

view DayRow(day: Day) {
  live decision = calls.deciding_on(day)
  live name = wording.day(day.date)

  <li>
    <div><a href="/setup/{day.date}">{@name}</a><small>{wording.span(day.open)}</small></div>
    <span class="muted">"{wording.hour_count(day.needs.total())} of help needed"</span>
    <button
      class="ghost small"
      aria-label="Remove {@name}"
      on.click={
        detail = "Its offers and shifts will be deleted. Anyone who still expects to come will get an email."
        if await dialog.confirm(
          "Remove {@name}?",
          detail: detail,
          accept: "Remove",
          is_destructive: true,
        ) {
          await Server.days.remove(@decision.seen)
        }
      }
    >
      "Remove"
    </button>
  </li>
}

view NewDayDialog(all_days: [Day], on.close) {
  action add(date: time.Date, open: Span, like: time.Date?) {
    skip if running

    await Server.days.add(date, open, like)
    router.push("/setup/{date}")
  }

  <dialog.Dialog aria-label="New day" on.close={on.close()}>
    <form on.submit={add(form)}>
      <h2>"New day"</h2>
      <Field label="Date" name="date" type="date" required/>
      <div class="field-row">
        <HourSelect label="Work starts" first={0} last={23} name="open.from" value="7"/>
        <HourSelect label="Work ends" first={1} last={24} name="open.to" value="15"/>
      </div>
      if not all_days.is_empty() {
        <label>
          "People needed"
          <select name="like">
            <option value="">"Start with none"</option>
            for day in all_days {
              <option value="{day.date}">"As on {wording.day(day.date)}"</option>
            }
          </select>
        </label>
      }
      <DialogButtons accept="Add" on.cancel={on.close()}/>
    </form>
  </dialog.Dialog>
}
