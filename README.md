# Pancake Booth

This web app plans the volunteers' hours at a service club's pancake booth. Organizers say how many people each job needs, hour by hour. Members make loose offers, such as any three hours on Saturday, but never at the grill. The app cuts those offers into shifts for an organizer to confirm, charts the gaps that are left, and suggests who could close each one by staying a little longer.

## Planning a day
This example takes a few minutes, and needs Stet and Node 22.15 or later. Start the server from the project's folder. It saves into a new temporary folder, so you can try anything.

    DATA=$(mktemp -d) ADMIN_EMAIL=you@example.com ADMIN_PASSWORD=a-long-password stet run

1. **Set up the booth.** Open http://127.0.0.1:8080, and sign in with that email address and password. Go to Setup, and press "Save details". Next to "Most booths have", press "Grill".
2. **Add a day.** Press "Add a day", choose tomorrow's date, have work start at 8 am and end at noon, and press "Add". Change "How many" to 1, and press "Fill in these hours". The grill now needs one person for four hours.
3. **Join as a member.** Open the same address in a private window, and press "Create an account". Enter ann@example.com, the name Ann and the password another-password, and press "Join". The server prints its mail instead of sending it, so copy the code from your terminal, enter it, and press "Join" again.
4. **Offer some hours.** As Ann, press "Offer hours", change "Until" to 11 am, and press "Send offer".
5. **Find the gap.** In the first window, go to Plan. Ann is proposed for Grill from 8 am to 11 am, which leaves a gap from 11 am to noon. Its card says "Ann could stay until noon". Press "Confirm and ask".
6. **Say yes.** Ann's window now asks whether she could stay until noon, and says "That would make it 4 hours." Press "Yes, I can".
7. **Read the roster.** In the first window, go to Roster. It has Ann at Grill from 8 am to noon, says "1 shift, 4 hours", and is ready to print.

Press Ctrl-C in the terminal to stop the server.

## Other things that an organizer does
- **Keep a job running.** Under Setup, you can give a job a minimum, "Can't run with fewer than". The planner fills those places first, and the plan marks the hours in which a job can't run. For those it also suggests moving someone from a job that can spare them.
- **Choose a shift by hand.** On the plan, press a volunteer's name. You can also cancel a shift there, or withdraw the offer.
- **Close early or open late.** Open the day under Setup, and press "Change hours". It lists the confirmed hours that would be lost, and on a yes it cuts those shifts and emails their volunteers.
- **Change the jobs.** A job that someone ruled out stays ruled out if it's renamed, or removed and added again under the same name. But a job with a new name is open to everyone, so to turn Grill into Griddle, rename it. Jobs that were removed before the app began to remember them stay forgotten.
- **Look after the accounts.** Members create their own, or you can invite them under People. Admins give out roles, and can demote or disable each other. When an admin leaves, check People for open invitations and delete any that you don't expect, since those that they sent still work.

NOTES.md has the exact rules, and AGENTS.md tells a programmer where things are.

## What is proved
A proof covers every input. These trust Stet's store, and its word for who is signed in and what their role is. None of them covers what a screen or an email says, or shows that an allowed call succeeds.

These are proved of every mutation, which is a call that saves something, including any that's added later. They're checked again on every save.
- Only the volunteer can make, change or extend an offer.
- A new or changed offer never moves a confirmed shift to another day, hour or job.
- Nobody has two jobs at once from two offers, and one person's offers never overlap unless one is withdrawn.
- A withdrawn offer never comes back or gains an hour, even in the change that withdraws it.
- A job never gains people in an hour beyond the number that it needs.
- Every offer is for one of the booth's days, and every confirmed shift is within that day's hours and at one of its jobs.
- Only an organizer can change the setup or the minimums, ask for extra hours, or confirm or move someone. The one exception is a member's yes, which confirms just the hours that were asked for.
- A member can't touch anyone else's offer, and can only drop a shift by withdrawing their own.

These are proved of single calls and steps:
- A yes to staying longer leaves that offer with just the shifts that it had when the question was shown, plus the extra hours. It extends the offer no further than those need, and a no changes neither. After a yes, the volunteer's confirmed hours that day, under all of their offers, come to just the total in their question.
- A new offer is within its day's hours, and so is every hour that a changed one gains. A request to stay longer is within them when it's made.
- Canceling a shift, changing a day's hours and the step that withdraws an offer each keep every confirmed hour that's over by the fair's clock. An hour that's under way isn't over, and nor is one that a corrected time zone brings back.
- A move gives the hours that it names to the new job, and changes no other hour and no other offer. It never changes when anyone works, takes a job below its minimum of confirmed people, or touches an hour that's over. It's never to a job that the offer rules out, or under a withdrawn offer.
- Changing a day's hours removes every confirmed hour outside the new ones, and changes no other confirmed hour and nothing that anyone offered. Each hour that's lost was in the list that the organizer accepted, for that person and job.
- Disabling someone leaves them no standing offer.
- The planner proposes nobody for a job that has its minimum without them, in an hour when another job that their offer allows is left below its own. It reworks its plan until that's so. A plan that proposed nobody would meet this too.
- A gap suggests nobody twice for staying longer. Each suggestion is for at most two of the gap's hours, and isn't for a job that the offer rules out. Given the hours that the person is working or has said no to, it avoids those.

## What is checked as it runs
- A save is refused unless every confirmed shift is within the times, the jobs and the number of hours that were offered, and overlaps no other from the same offer. What's proved is that this check lets no other shift through.
- A save is refused if it would let a member pile up withdrawn offers.
- The server won't start on saved offers that clash, overlap or don't fit the setup.

## What is only tested
- **Calls.** The right calls succeed and the rest are refused, including those for hours that are over or from an old screen. Drawn sequences of calls for one day are played against a plain model of NOTES.md, in src/saturday.tests.
- **Offers and answers.** A changed offer may keep the hours that it had. An answer is refused if a shift from another offer has changed, and the total on the organizer's card is right.
- **Worked hours.** The fair's clock is read correctly, the calls that withdraw an offer keep the hours that are over, and only "Didn't come" and removing the day take one away.
- **A day's hours.** The hours that are saved are those that the organizer chose, and a list of cuts is refused if it has since become shorter.
- **Jobs that were ruled out.** A job stays ruled out when it's removed and added again, or another takes its name. The proofs and the checks above only compare ids.
- **Proposals.** The planner is given the right offers and minimums, it finishes, its proposals fit their offers and the day's hours, and the minimums get filled. On drawn days of up to 60 offers that can only just be covered, it covers at least 97% of the hours, and fills as much of the minimums when there are only just enough people for those.
- **Speed.** Planning 300 offers takes under a second. test/big_day.py times the built server on a 16-hour day with 8 jobs, which takes about a tenth of that.
- **Gaps.** The gaps are exact, and the best suggestions and moves come first. The hours that each person is working, has said no to or has yet to answer for are gathered correctly from their saved offers.
- **The shift form.** A press of "Confirm this shift" confirms just what the organizer chose, whatever others change while the form is open.
- **Access.** Only an admin gives out roles, members can't see each other's offers or requests, and an organizer who has left can't use their old screen. These tests try every call, but don't compare the mail. The compiler does check that only src/access.stet and the rules can look inside a saved offer.
- **Mail.** Only organizers are told about other people, and a disabled account gets no news, even if a role or an account changes while a letter is waiting. Each person's news arrives in order, even if the relay is slow or down.
- **Everything else.** That includes the rest of the mail, every screen, and the steps of the example above.

To check all of this, run `stet prove --thorough` and then `stet test --thorough --scripts`. Some tests need Chromium or Python 3.

## Known limits
Three bugs are still open:
- On a slow connection, a need that's changed and then changed straight back keeps the first change. Once the box shows the wrong number, type the right one again.
- Removing a day just after it closed early can email those who worked it that the booth won't open.
- A long job name is cut off in the needs table, and squeezes a shift's hours on a phone.

These are known, and have been left as they are:
- The planner is a search, so it may miss the best plan, even on a day with only three offers.
- Planning 300 offers should take under a second. It can take several if all 300 offer 24 hours, and the needs swing between 0 and 99 every hour.
- A gap doesn't suggest someone whose shifts under an offer would then have a break in them, even if they offered its hours. An organizer can still press their name and confirm them by hand.
- "Didn't come" can't remove part of a shift, and a yes to staying longer at the same job makes one shift of the old hours and the new.
- News is dropped if the mail relay is down for days.
- "Where to report" is shown without its line breaks.

## Stet's parts that we left out
- The plan's charts are drawn by hand, since there's no part for charts, and a data table's cells can't hold a bar that spans several hours.
- The question about cutting shifts is a step in the hours dialog, and not `dialog.confirm`, which only takes plain text. It's a list and not a data table, since its order is fixed and a filter could hide a cut.
- The needs table is a data table, but not its `grid`, which edits a row type's fields. Here each day has its own hours.
- Offers use selects and checkboxes, and not `range_slider` or `MultiSelect`, so that the times are in words and all of the few jobs are in view.

## Putting it online
Stet's pages are experimental, and `stet doc KNOWN.pages` lists their known bugs.

For a hosting service, run `stet release --verify --target x86_64-linux-gnu` and then `stet deploy docker`, which adds a Dockerfile and out/backup. Ship everything in out/, and give it these settings. `stet doc DEPLOY BACKUPS` has the rest.
- HOST=0.0.0.0 serves other machines, and PORT is 8080 by default. HOSTS lists the names that people call it by, separated by commas, such as notes.example.com or a router's nas.lan or nas.fritz.box. The server refuses any other, apart from an address or a local name such as localhost.
- STET_BEHIND_PROXY=https says that a proxy in front of it handles TLS. With no proxy, as on a local network, set it to `none`. Passwords and cookies then travel unencrypted.
- DATA is the folder that it saves in, which has to be on a disk that lasts. After the first start, set DATA_THERE=1, so that it won't start empty if that disk is missing. Back it up with `out/backup --from FOLDER --to NEW_FOLDER`, and never with cp.
- ADMIN_EMAIL and ADMIN_PASSWORD add an admin. Use an address that's yours, since its mail can reset the password. If no admin can sign in, a new address adds another.
- SMTP is the mail relay's HOST:PORT, and SMTP_LOGIN is user:password@HOST if it needs a login. MAIL_FROM is the sender's address, and SITE_URL is where a mail's links lead.
