// How well each job is covered in each hour, as totals and as a chart.
import markup
import ../../share/booth { Job }
import ../../share/headcounts { Headcounts }
import ../../share/terms { Shift }
import ../../share/wording
import ../../src/plan { DayPlan }
import ./parts { Alarm, JobBadge }
import ./timeline { Timeline }

pub data Coverage {
  needs: Headcounts,
  confirmed: Headcounts,
  proposed: Headcounts,
  missing: Headcounts,
  below_minimum: Headcounts,  // The missing places that a job can't run without.
}

// What's missing is read from the gaps, so the chart and the gaps' cards always agree.
pub fn Coverage.new(day_plan: DayPlan) -> Coverage {
  var missing = Headcounts {}, below_minimum = Headcounts {}
  for gap in day_plan.gaps {
    stretch = Shift { job_id: gap.job_id, span: gap.span }
    missing.set(stretch, gap.people)
    below_minimum.set(stretch, gap.people_below_minimum)
  }

  Coverage {
    needs: day_plan.day.needs,
    confirmed: headcounts.count(day_plan.offers.flat_map(offer => copy offer.confirmed)),
    proposed: headcounts.count(day_plan.offers.flat_map(offer => copy offer.proposed)),
    missing,
    below_minimum,
  }
}

pub view Totals(covered: Coverage, has_minimums: Bool) {
  <dl class="stats">
    <div><dt>"Hours needed"</dt><dd>"{covered.needs.total()}"</dd></div>
    <div>
      <dt><i class="place confirmed"></i>"Confirmed"</dt><dd>"{covered.confirmed.total()}"</dd>
    </div>
    <div>
      <dt><i class="place proposed"></i>"Proposed"</dt><dd>"{covered.proposed.total()}"</dd>
    </div>
    <div>
      <dt><i class="place missing"></i>"Still open"</dt><dd>"{covered.missing.total()}"</dd>
    </div>
    if has_minimums {
      <div class="minimums">
        <dt><Alarm/>" Missing from minimums"</dt><dd>"{covered.below_minimum.total()}"</dd>
      </div>
    }
  </dl>
}

pub view CoverageChart(day_plan: DayPlan, covered: Coverage) {
  <Timeline day={day_plan.day} class="coverage">
    for job in day_plan.jobs {
      missing = day_plan.day.open.hours().sum(hour => covered.missing.at(job.id, hour))
      <div class="lane">
        <div><JobBadge job={job}/></div>
        <div class="track hue-{job.hue}">
          for hour in day_plan.day.open.hours() {
            <Cell
              covered={covered}
              job={job}
              hour={hour}
              is_over={hour < day_plan.day.first_open_hour}
            />
          }
        </div>
        if missing > 0 {
          <span class="status danger">"{missing} open"</span>
        } else {
          <span class="status success">"No gaps"</span>
        }
      </div>
    }
  </Timeline>
}

// Draws one dot for each person.
view Cell(covered: Coverage, job: Job, hour: Int, is_over: Bool) {
  live needed = covered.needs.at(job.id, hour)
  live confirmed = covered.confirmed.at(job.id, hour)
  live proposed = covered.proposed.at(job.id, hour)
  live missing = covered.missing.at(job.id, hour)
  live people_below_minimum = covered.below_minimum.at(job.id, hour)
  live warning = if @people_below_minimum > 0 {
    ". {wording.cant_run(@people_below_minimum)}"
  } else {
    ""
  }

  live summary = "{job.name} at {wording.hour(hour)} needs {@needed}: {@confirmed} confirmed, {@proposed} proposed{@warning}"

  <div
    class="cell"
    class.short={@missing > 0}
    class.below-minimum={@people_below_minimum > 0}
    class.over={is_over}
    role="img"
    aria-label={@summary}
    data-tip={markup.attribute_text(@summary)}
  >
    for dot in 0..min(@confirmed, @needed) key dot { <i class="place confirmed"></i> }
    for dot in 0..@proposed key dot { <i class="place proposed"></i> }
    for dot in 0..@people_below_minimum key dot { <Alarm/> }
    for dot in 0..@missing - @people_below_minimum key dot { <i class="place missing"></i> }
    if @confirmed > @needed { <small>"{@confirmed - @needed} spare"</small> }
  </div>
}
