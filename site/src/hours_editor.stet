// Changes a day's hours, and asks first if that would cut anyone's shift.
import calls { Seen }
import editing { Draft }
import widgets/dialog
import ../../share/hours { Span, other_cuts }
import ../../share/wording
import ../../src/cuts { Cut }
import ../../src/days { Day }
import ./parts { DialogButtons, HourSelect }

// This doesn't follow other people's changes, so that a yes is only for a list that was read.
// Each time that a yes finds a different list, there's another `round`.
data ShownCuts { open: Span, listed: List<Cut>, round: Int }

pub view HoursEditor(day: Day, on.close) {
  var draft = Draft.of(day.open)
  var shown: ShownCuts? = none

  // If someone else changes the hours, the fields have to come back to show that.
  task back_to_fields {
    restart on day.open

    @shown = none
  }

  fn ask() {
    (was, open) = (day.open, @draft.value() else return)
    listed = await Server.days.cuts_for(day.date, open)
    if day.open == was {
      @shown = ShownCuts { open, listed, round: (@shown?.round else 0) + 1 }
    }
  }

  <dialog.Dialog aria-label="Hours of work" on.close={on.close()}>
    <form
      edits={edit @draft}
      key={day.date}
      on.submit={
        // allow(unchecked-edit): no refresh changes the question.
        await Server.days.change_hours(day.date, Seen.of(@shown?.listed else []), form) catch e {
          if e.code != other_cuts { fail e }
          await ask()
          return
        }

        on.close()
      }
    >
      if @shown is some(shown) {
        <CutQuestion shown={shown} key={shown.round} on.back={@shown = none}/>
      } else {
        <h2>"Hours of work"</h2>
        <div class="field-row">
          <HourSelect label="Work starts" first={0} last={23} value={edit @draft.from}/>
          <HourSelect label="Work ends" first={1} last={24} value={edit @draft.to}/>
        </div>
        <DialogButtons accept="Save" on.cancel={on.close()}/>
      }
    </form>
  </dialog.Dialog>
}

view CutQuestion(shown: ShownCuts, on.back) {
  // The focus starts here, so that each list is read from its top.
  <h2 tabindex="-1" autofocus>"Change the hours to {wording.span(shown.open)}?"</h2>
  if shown.round > 1 {
    <p class="alert warning" role="alert">"The list has changed, so nothing was saved."</p>
  }
  if shown.listed.is_empty() {
    <p>"Nobody would lose any confirmed hours now."</p>
  } else {
    <p>"These confirmed hours would be lost. Everyone who is listed will get an email."</p>
    <ul class="list cuts">
      for i, cut in shown.listed key i {
        <li>
          <div>{cut.name}<small>{cut.job_name}</small></div>
          <span>{wording.span(cut.lost.span)}</span>
        </li>
      }
    </ul>
  }
  <footer>
    <button type="button" on.click={on.back()}>"Go back"</button>
    if shown.listed.is_empty() {
      <button class="primary">"Save"</button>
    } else {
      <button class="danger">"Cut shifts and save"</button>
    }
  </footer>
}
