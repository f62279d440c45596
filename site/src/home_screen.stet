// A member's first screen.
import ../../src/jobs
import ./layout { Shell }

view HomeScreen() at "/" in Shell {
  live all_jobs = await Server.jobs.list()

  <h1>"Jobs at the booth"</h1>
  <ul class="list">
    for job in @all_jobs { <li>{job.name}</li> }
  </ul>
}
