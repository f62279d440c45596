// An organizer's plan for one day.
import calls
import router
import time
import widgets/tabs
import widgets/toasts
import ../../share/wording
import ../../src/days
import ../../src/plan { DayPlan }
import ../../src/shifts
import ./coverage { Coverage, CoverageChart, Totals }
import ./gap_list { GapList, OpenRequests }
import ./layout { Shell }
import ./volunteer_chart { VolunteerChart, proposals_of }

view PlanScreen(date: time.Date? = none) at "/plan" in Shell {
  live all_days = await Server.days.list()
  live found = await Server.plan.for_day(date)

  <title>"Plan"</title>
  if @found is some(day_plan) {
    <tabs.Tabs
      id="days"
      aria-label="Days"
      items={@all_days.map(day => day.date)}
      selected={day_plan.day.date}
      on.select={router.replace("/plan?date={value}")}
    >
      view label(tab) { {wording.day(tab)} }
    </tabs.Tabs>
    <tabs.Panel id="days" class="stack plan">
      <OneDay day_plan={day_plan} key={day_plan.day.date}/>
    </tabs.Panel>
  } else {
    <h1>"Plan"</h1>
    <div class="empty">
      <p>"There's nothing to plan until the booth has a day."</p>
      <a class="button primary" href="/setup">"Set up the booth"</a>
    </div>
  }
}

view OneDay(day_plan: DayPlan) {
  live covered = Coverage(day_plan)
  live proposals = day_plan.offers.flat_map(offer => proposals_of(offer))
  live decision = calls.deciding_on(@proposals)

  <header class="row">
    <h1>"{wording.weekday(day_plan.day.date)}'s plan"</h1>
    <a class="button ghost end" href="/setup/{day_plan.day.date}">"Change needs"</a>
    if not @proposals.is_empty() {
      <button
        class="primary"
        on.click={
          await Server.shifts.confirm(day_plan.day.date, @decision.seen)
          toasts.show("The proposed shifts are confirmed.", kind: :success)
        }
      >
        "Confirm {@proposals.size.with_noun("proposed shift", "proposed shifts")}"
      </button>
    }
  </header>
  <Totals covered={@covered} has_minimums={day_plan.jobs.any(job => job.minimum > 0)}/>
  <CoverageChart day_plan={day_plan} covered={@covered}/>
  if day_plan.offers.any(offer => offer.request is not none) { <OpenRequests day_plan={day_plan}/> }
  if day_plan.gaps.any(gap => gap.people_below_minimum > 0 or not day_plan.offers.is_empty()) {
    <GapList day_plan={day_plan}/>
  }
  <VolunteerChart day_plan={day_plan}/>
}
