# Pancake Booth

Plans the volunteers' hours at a service club's pancake booth. Organizers say how many people each job needs, hour by hour. Members make loose offers, such as any three hours on Saturday, but never at the grill. The app cuts those into proposed shifts, charts the gaps, and suggests who could close each one by staying a little longer.

Under Setup, a job can be given a minimum, "Can't run with fewer than". The planner fills those places first, and the plan marks the hours in which a job can't run. For those it also suggests moving someone from a job that can spare them.

To close early or open late, open the day under Setup and press "Change hours". It lists the confirmed hours that would be lost, and on a yes it cuts those shifts and emails their volunteers. Hours that are already over can't be cut.

    ADMIN_EMAIL=you@example.com ADMIN_PASSWORD=a-long-password stet run --watch

Open http://127.0.0.1:8081, sign in with those, and go to Setup. Members create their own accounts or are invited under People, and `stet run` prints the mail that it would send them. Admins give out roles, and can demote or disable each other. When an admin leaves, check People for open invitations and delete any that you don't expect, since those that they sent still work. This needs Node 22.15 or later, and some tests need Chromium or Python 3.

A job stays ruled out if it's renamed, or removed and added again under the same name. But a job with a new name is open to everyone, so to turn Grill into Griddle, rename it. Jobs that were removed before the app began to remember them stay forgotten.

NOTES.md has the rules. To read the code, start with share/terms.stet, src/state.stet and src/planner.stet. The screens are in site/src/.

## How sure we are
No proof here covers what a screen or an email says, or shows that an allowed call succeeds. The proofs trust Stet's store, and its word for who is signed in and what their role is. That only an admin gives out roles is only tested.

**Proved for every mutation,** including any that's added later, and checked again on every save:
- Only the volunteer can make, change or extend an offer.
- A new or changed offer never moves a confirmed shift to another day, hour or job.
- Nobody has two jobs at once from two offers, and one person's offers never overlap unless one is withdrawn. For two jobs from one offer, see "Checked on every save".
- A withdrawn offer never comes back or gains an hour, even in the change that withdraws it.
- A job never gains people in an hour beyond the number that it needs.
- Every offer is for one of the booth's days, and every confirmed shift is within that day's hours and at one of its jobs.
- Only an organizer can change the setup or the minimums, ask for extra hours, or confirm or move someone. The one exception is a member's yes, which confirms just the hours that were asked for.
- A member can't touch anyone else's offer, and can only drop a shift by withdrawing their own.

The server also won't start on saved offers that clash, overlap or don't fit the setup.

**Proved of single calls:**
- A yes to staying longer leaves that offer with just the shifts that it had when the question was shown, plus the extra hours. It extends the offer no further than those need, and a no changes neither. After a yes, the volunteer's confirmed hours that day, under all of their offers, come to just the total in their question. It's only tested that an answer is refused if a shift from another offer has changed, and that the total on the organizer's card is right.
- A new offer is within its day's hours, and so is every hour that a changed one gains. A request to stay longer is within them when it's made. It's only tested that a changed offer may keep the hours that it had.
- Canceling a shift or changing a day's hours keeps every confirmed hour that's over by the fair's clock. So does the step that withdraws an offer, though the calls that use it are only tested. An hour that's under way isn't over, and nor is one that a corrected time zone brings back. Reading the clock is only tested, and so is that only "Didn't come" and removing the day take away an hour that's over.
- A move gives the hours that it names to the new job, and changes no other hour and no other offer. It never changes when anyone works, takes a job below its minimum of confirmed people, or touches an hour that's over. It's never to a job that the offer rules out, or under a withdrawn offer. Its other refusals are only tested.
- Changing a day's hours removes every confirmed hour outside the new ones, and changes no other confirmed hour and nothing that anyone offered. Each hour that's lost was in the list that the organizer accepted, for that person and job. It's only tested that the hours saved are those that the organizer chose, and that a list is refused if it has since become shorter.
- Disabling someone leaves them no standing offer.

**Proved of the proposals:** nobody is proposed for a job that has its minimum without them, in an hour when another job that their offer allows is left below its own. The planner reworks its plan until that's so. A plan that proposed nobody would meet that too, so it's only tested that the minimums get filled and that proposals fit their offers and the day's hours. The same goes for the planner finishing, and being given the right offers and minimums.

**Proved of the suggestions to stay longer:** a gap lists nobody twice. Each is for at most two of its gap's hours, and not for a job that the offer rules out, or for hours that the person is working or has said no to. A no is forgotten once its offer is withdrawn. Gathering those hours from the saved offers is only tested.

**Checked on every save,** which is refused if it would break it: every confirmed shift is within the times, the jobs and the number of hours that were offered, and doesn't overlap another from the same offer. What's proved is that this check lets no other shift through. Another check keeps a member from piling up withdrawn offers.

**Only tested:**
- That the right calls succeed and the rest are refused, including those for hours that are over or from an old screen. Drawn sequences of calls for one day are played against a plain model of NOTES.md, in src/saturday.tests.
- That a job stays ruled out when it's removed and added again, or another takes its name. The proofs and the check above only compare ids. Drawn changes to the jobs are played against a plain list of names, in src/ruled_out.tests.
- The proposals, on drawn days that include people with several offers. The planner is a search, and may miss the best plan. In the tests it covers at least 97% of days that can only just be covered, with up to 60 offers, and fills as much of the minimums when there are only just enough people for those.
- That planning 300 offers takes under a second. test/big_day.py times the built server on a 16-hour day with 8 jobs, which takes about a tenth of that. It can take several seconds if all 300 offer 24 hours, and the needs swing between 0 and 99 every hour.
- That the gaps are exact and the best suggestions and moves come first, on drawn days against a plain model.
- That an organizer's press confirms just what they chose. src/shift_form.tests keeps the form for "Confirm this shift" open while drawn changes are made to the offers, the jobs and the day.
- That members can't see each other's offers or requests, and that an organizer who has left can't use their old screen. The compiler does check that only src/access.stet and the rules can look inside an offer. The leak tests try every query and mutation, but don't compare the mail.
- That only organizers are told about other people, and that a disabled account gets no news, even if a role or an account changes while a letter is waiting.
- That each person's news arrives in order, against a mail relay that's slow or down. test/mail_order.py uses a real relay, to show that a letter waits for one that's already on its way.
- The fair's clock, the rest of the mail and every screen.

Run `stet prove --thorough` and `stet test --thorough --scripts` to check all of that.

## Known limits
Three bugs are still open:
- On a slow connection, a need that's changed and then changed straight back keeps the first change. Once the box shows the wrong number, type the right one again.
- Removing a day just after it closed early can email those who worked it that the booth won't open.
- A long job name is cut off in the needs table, and squeezes a shift's hours on a phone.

These are known, and have been left as they are:
- The planner is a search, so it may miss the best plan, even on a day with only three offers.
- Planning 300 offers should take under a second. It can take several if all 300 offer 24 hours, and the needs swing between 0 and 99 every hour.
- A gap doesn't suggest someone who would have a break before it, even if they offered its hours. An organizer can still press their name and confirm them by hand.
- "Didn't come" can't remove part of a shift, and a yes to staying longer at the same job makes one shift of the old hours and the new.
- News is dropped if the mail relay is down for days.
- "Where to report" is shown without its line breaks.

## Stet's parts that we left out
- The plan's charts are drawn by hand, since there's no part for charts, and a data table's cells can't hold a bar that spans several hours.
- The question about cutting shifts is a step in the hours dialog, and not `dialog.confirm`, which only takes plain text. It's a list and not a data table, since its order is fixed and a filter could hide a cut.
- The needs table is a data table, but not its `grid`, which edits a row type's fields. Here each day has its own hours.
- Offers use selects and checkboxes, and not `range_slider` or `MultiSelect`, so that the times are in words and all of the few jobs are in view.

## Putting it online
Stet's pages are experimental, and `stet doc KNOWN.pages` lists their known bugs.

For a hosting service, run `stet release --verify --target x86_64-linux-gnu` and then `stet deploy docker`, which adds a Dockerfile and out/backup. Ship everything in out/, and give it these settings. `stet doc DEPLOY BACKUPS` has the rest.
- HOST=0.0.0.0 serves other machines, and PORT is 8080 by default. HOSTS lists the names that people call it by, separated by commas, such as notes.example.com or a router's nas.lan or nas.fritz.box. The server refuses any other, apart from an address or a local name such as localhost.
- STET_BEHIND_PROXY=https says that a proxy in front of it handles TLS. With no proxy, as on a local network, set it to `none`. Passwords and cookies then travel unencrypted.
- DATA is the folder that it saves in, which has to be on a disk that lasts. After the first start, set DATA_THERE=1, so that it won't start empty if that disk is missing. Back it up with `out/backup --from FOLDER --to NEW_FOLDER`, and never with cp.
- ADMIN_EMAIL and ADMIN_PASSWORD add an admin. Use an address that's yours, since its mail can reset the password. If no admin can sign in, a new address adds another.
- SMTP is the mail relay's HOST:PORT, and SMTP_LOGIN is user:password@HOST if it needs a login. MAIL_FROM is the sender's address, and SITE_URL is where a mail's links lead.
