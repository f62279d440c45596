# Notes

## Open questions
- **Is "their earlier offer" the one that's earlier in the day?** We say yes. So if Ann offered 12 to 2 and later 8 to 10, the gap from 10 to 12 says that she could stay until noon. We could instead take the one that she made first, and say that she could start at 10.

## Rules that always hold
Who may see and do what:
- A visitor can only join, sign in or reset a password. Anyone who has the address and confirms their email may join.
- A member sees the days, the jobs, their minimums and how many people are still needed, and their own offers and shifts. They make, change and withdraw their own offers, and answer requests to stay longer. They see nothing about anyone else.
- An organizer can do that too. They also set up the booth, see every offer and shift, confirm and cancel shifts, move people between jobs, ask people to stay longer, withdraw an offer for someone, and invite or disable members.
- An admin is an organizer who also gives out roles.

The rules:
- Every shift is one unbroken stretch within what its volunteer offered: on that day, between those times, and never at a job that they ruled out.
- Nobody is proposed, suggested, asked or confirmed for a job that their offer ruled out, even if it was removed and added again.
- Nobody is given more hours than they offered.
- Hours that were worked leave a day's roster only when an organizer says that the person didn't come, or removes the day.
- Nobody has two jobs at once.
- One person's offers can't overlap, unless one has been withdrawn.
- A new or changed offer never moves a confirmed shift to another day, hour or job.
- Only the volunteer can make, change or extend their offer.
- Only an organizer can confirm a shift, or ask for the hours that a volunteer's yes confirms.
- An organizer's press never confirms a job or an hour that they didn't choose or accept.
- After a yes, the volunteer has exactly the total for that day that their question gave.
- A withdrawn offer stays withdrawn, and can't be confirmed, even from an old screen.
- Nobody is confirmed for a job that already has all the people it needs.
- Nobody is proposed for a job that has its minimum without them, in an hour when the plan leaves another job that their offer allows below its minimum.
- A move never takes a job below its minimum of confirmed people, and never changes when anyone works, even from an old screen.
- Only an organizer sets a minimum or moves someone, and a move is never to a job that was ruled out, or under a withdrawn offer.
- No email tells a member about anyone else, and a disabled account gets no news.
- Nobody is proposed, asked or confirmed for hours when the booth is closed, whatever their offer says.
- Every offer is for a day when the booth is open. A job can't be removed from under a confirmed shift.
- Once a day's new hours are saved, no confirmed shift lies outside them, and every confirmed hour inside them is as it was.
- New hours never cut a worked hour, which is a confirmed one that's over by the fair's clock.
- Nobody loses an hour to a change of hours unless the organizer's question listed it.
- Only an organizer can change the booth, its days, its jobs or what they need.

## Other rules
- Everything is planned in whole hours, by the clock at the fair. No shift runs past midnight.
- An hour that's over can't be proposed, confirmed or asked for, and an offer needs at least one that isn't. It may begin in one that is.
- If the time zone is corrected to before an hour that was worked, that hour is no longer over. It stays on the roster, but a cancel, a withdrawal, a move or a change of hours can then change it.
- A changed offer may keep any hours that it had, even if the day no longer has them. Any that it gains must be within the day, as must a new offer.
- One offer may become several shifts, such as two hours at the grill and then one washing up. The app only proposes those back to back.
- A job that's ruled out in one offer isn't ruled out in that person's others.
- A volunteer may withdraw after a shift is confirmed. The hours still to come open up again.
- A withdrawn offer keeps the hours that were worked. Nobody is proposed or asked for those again, even if correcting the time zone brings them back.
- Making an offer deletes all but the newest ten of that member's withdrawn offers that had no hours worked. An old screen is then told that the offer is no longer there.
- Canceling a shift that's under way keeps its hours that are over, and they still count toward the offer. A cancel that arrives once the whole shift is over is refused.
- Once a shift is over, an organizer can remove it with "Didn't come", but only all of it. That asks first, and can't be undone. Its hours go back on offer, unless the offer has been withdrawn, and the question says which.
- The form for "Confirm this shift" opens with the offer's first proposal, or else its first allowed job and all its hours. Its boxes then change only by hand or after a confirm, even if their job is ruled out or removed, or their hours are no longer offered. A press confirms just what they say, or is refused with the reason. The form is away while the offer has no hours left, and doesn't open if every job is ruled out.
- A member sees a shift only once it's confirmed. They can't narrow an offer so that it no longer fits.
- Each job has a minimum, "Can't run with fewer than", from 0 to 99 people. It starts at 0, also for a job that's added again, and applies to every day. In an hour that needs fewer people, that need is the minimum. Hours that are over are never below it.
- Changing a minimum moves no confirmed shift, and a minimum never blocks confirming, canceling or withdrawing.
- Proposals first fill as many places up to the minimums as they can, counting confirmed people. Then they cover the most hours, and then make the fewest shifts. The planner may miss the best plan. Planning 300 offers takes under a second, except on the heaviest days.
- Confirming one proposal leaves the others alone, unless changing them fills more places up to the minimums, or as many and more hours. So does a move. Confirming several saves all of them or none.
- Once any job has a minimum, the plan totals the hours of work missing from the minimums, counting confirmed and proposed people. Its chart sets those hours apart by more than color.
- A gap ends where the number of people missing changes, or the number missing from the minimum. Gaps below the minimum come first, earliest first, and say "Can't run" and that number. If there's one, the gaps are listed even on a day with no offers.
- "Where help is needed" marks the hours in which confirmed people don't meet a minimum, and names those jobs.
- A gap below the minimum suggests up to three people to move, ahead of those who could stay longer. Someone can be moved for hours in which they're confirmed for one other job, if it still has its minimum of confirmed people without them. Their offer has to stand, and allow the gap's job.
- Each person is suggested for their longest such stretch within the gap, the earliest on a tie. The longest is listed first, and then they go by name, whatever its case or accents.
- A move never reaches across two of a person's offers. If Ann offered 8 to 10 and 10 to 12 separately, a gap from 9 to 11 suggests her for 9 to 10, and for 10 to 11 after that move.
- A move takes effect at once, without asking the volunteer. The rest of the shift stays, and so do their offer and any request to stay longer. They get one email that names both jobs, the hours and the day.
- A move is refused whole, with the reason, if they can no longer be moved from that job for all those hours, their offer has changed, one of the hours is over, or confirmed people now meet the gap's minimum in one.
- A suggestion to stay longer adds at most two hours, next to one offer's shifts, or next to the offer if it has none. It's never for a job that this offer rules out. Nor is it for hours that the person said no to under any offer of theirs that still stands, or are waiting to answer for. A no doesn't stop hours within an offer from being proposed.
- A gap suggests each person once for extra hours: the most that they could add, the earliest on a tie, and then under the offer that starts earlier. It lists up to three people, by the most hours added and then the fewest under that offer.
- A volunteer's question totals the extra hours and all of their confirmed hours that day, under any offer, including those already worked. The organizer's card counts their proposed hours too.
- Asking someone for extra hours also confirms that offer's proposed shifts, and no other's. An offer has one open request at a time. It's hidden while its hours are covered or over, or couldn't be suggested, and a new request replaces a hidden one. A hidden one comes back with no email.
- A yes to staying longer extends the offer and confirms those hours, with no second confirmation.
- An answer is refused if any of the volunteer's shifts that day has changed since their screen showed the request. They can answer again. Other days don't count.
- A removed job shows nowhere but in an open shift form that holds it, and can't be unticked. One that's added with its name is ruled out by every offer that ruled it out, even one that was changed or sent while it was gone. Names compare as they do for duplicates, so " grill" is Grill.
- A job that's added again goes last in the list, without its needs, its minimum or its requests. An old screen that showed it can be used again.
- A job can't be renamed to a removed job's name while an offer that isn't withdrawn rules out the removed one. If it has been, an old form that rules out the removed job rules out the renamed one.
- Lowering a need cancels nobody. The plan shows them as spare.
- "Change hours" asks first if the new hours leave out any confirmed hours, and otherwise saves at once. The question lists each stretch that a shift would lose, with its person and job, the earliest first and then by name, whatever its case or accents.
- "Cut shifts and save" trims each shift to the new hours, at either end or both, and drops one that's wholly outside them. Backing out changes nothing.
- If that list has changed since it was shown, even by becoming shorter or empty, nothing is saved and the new list is shown. If someone else has changed the day's hours, the question goes, and the form shows their change.
- New hours that leave out a confirmed hour that's over are refused whole, with the reason and no question. So at 10:05, a day on which Ann has worked since 8 can end at 10, but can't start at 9. The hour that's under way can be cut, as it can be canceled.
- Everyone who loses hours gets one email, however many offers they have, with the day, its new hours, and the jobs and hours that they lost. Nobody else gets one.
- Shortening a day clears the needs of the hours that are cut, and changes no offer, so lost hours may be proposed again within the new day. Lengthening it brings back no shift and no need.
- The roster's search finds the rows that show every word typed, in any column and whatever its case, even as part of a longer word. The total and the printout have just those rows. Day and Time sort by the calendar and the clock.
- Setup gives a day's date and its hours a line each, even on a phone.
- Members get an email when an organizer confirms or cancels a shift, asks them to stay or withdraws their offer. Their own yes sends none. Organizers get one when confirmed hours are withdrawn.
- When an organizer withdraws an offer, its email gives the offer's day and hours, and the jobs and hours that are lost. If the volunteer has other confirmed hours to come that day, it says that they're still expected for those. Neither list has an hour that's over.
- Someone's news reaches them in order. If their last email hasn't gone yet, the next begins with its news, so they may read that twice. An organizer who is made a member meanwhile gets only the news that's about themselves, unless the relay already has the email.
- Someone who is invited as an organizer gets the organizers' news even before they accept. News is dropped if the mail relay is down for days.
- "Where to report" is shown without its line breaks.
- Removing a day deletes its offers and shifts, and emails whoever still expected to come.
- Disabling an account withdraws all of its offers. The hours that were worked stay on the roster.
