// The forms in which a member makes an offer, and changes one.
import editing { Draft }
import widgets/dialog
import widgets/toasts
import ../../share/booth { Job }
import ../../share/hours { Span }
import ../../share/terms { Terms }
import ../../share/wording
import ../../src/days { Day }
import ../../src/offers { OwnOffer }
import ./layout { Field }
import ./parts { DialogButtons, HourSelect }

pub view NewOfferDialog(day: Day, all_jobs: [Job], on.close) {
  var draft = Draft<Terms>.blank().preset((edit new) => {
    new.set(Terms { window: day.open, most_hours: min(3, day.open.length()) })
  })

  <dialog.Dialog aria-label="Offer hours" on.close={on.close()}>
    <form
      edits={edit @draft}
      key={day.date}
      on.submit={
        _ = await Server.offers.make(day.date, form)
        toasts.show("Thank you! An organizer will confirm your shift.", kind: :success)
        on.close()
      }
    >
      <h2>"Offer hours on {wording.day(day.date)}"</h2>
      <TermsFields draft={edit @draft} choices={day.open} all_jobs={all_jobs}/>
      <DialogButtons accept="Send offer" on.cancel={on.close()}/>
    </form>
  </dialog.Dialog>
}

pub view OfferEditor(offer: OwnOffer, day: Day, all_jobs: [Job], on.close) {
  var draft = Draft.of(offer.terms)

  // The day may have been shortened since the offer was made.
  live choices = day.open.stretched_over(offer.terms.window)

  <dialog.Dialog aria-label="Change your offer" on.close={on.close()}>
    <form
      edits={edit @draft}
      key={offer.id}
      on.submit={
        await Server.offers.change(offer.id, form)
        on.close()
      }
    >
      <h2>"Your offer for {wording.day(day.date)}"</h2>
      <TermsFields draft={edit @draft} choices={@choices} all_jobs={all_jobs}/>
      <DialogButtons accept="Save" on.cancel={on.close()}/>
    </form>
  </dialog.Dialog>
}

view TermsFields(edit draft: Draft<Terms>, choices: Span, all_jobs: [Job]) {
  <div class="field-row">
    <HourSelect
      label="I'm free from"
      first={choices.from}
      last={choices.to - 1}
      value={edit @draft.window.from}
    />
    <HourSelect
      label="Until"
      first={choices.from + 1}
      last={choices.to}
      value={edit @draft.window.to}
    />
    <label>
      "To work up to"
      <select value={edit @draft.most_hours}>
        for count in 1..=choices.length() {
          <option value="{count}">{wording.hour_count(count)}</option>
        }
      </select>
    </label>
  </div>
  <fieldset>
    <legend>"But never at"</legend>
    <div class="row">
      for job in all_jobs {
        <label>
          <input type="checkbox" value={job.id} checked={edit @draft.ruled_out}/>{job.name}
        </label>
      }
    </div>
  </fieldset>
  <Field label="Anything the organizers should know?" value={edit @draft.note}/>
  if @draft.value() is some(offered) {
    <output class="alert primary">{wording.offer(offered, all_jobs)}</output>
  }
}
