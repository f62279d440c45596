# Notes

## Rules that always hold
Who may see and do what:
- A visitor can only join, sign in or reset a password. Anyone who has the address and confirms their email may join.
- A member sees the days, the jobs, their minimums, how many people are still needed, and their own offers and confirmed shifts. No screen or email tells them about anyone else, and a disabled account gets no news.
- Only the volunteer can make, change or extend their offer, or answer a request to stay longer. They or an organizer can withdraw it.
- Only an organizer can change the booth, its days, its jobs, their needs and their minimums, see every offer and shift, confirm, cancel or move a shift, ask for extra hours, and invite or disable members. An organizer can volunteer too, and an admin is an organizer who also gives out roles.

Offers and shifts:
- Every shift is one unbroken stretch within what its volunteer offered: on that day, between those times, and for no more hours in all.
- Nobody is proposed, suggested, asked, confirmed or moved to a job that their offer ruled out, even if it was removed and added again.
- Nobody has two jobs at once, and one person's offers can't overlap unless one has been withdrawn.
- A new or changed offer never moves a confirmed shift to another day, hour or job.
- A withdrawn offer stays withdrawn, and nobody can be confirmed or moved under it, even from an old screen.
- Every offer is for one of the booth's days, and nobody is proposed, asked or confirmed for hours when it's closed. No confirmed shift lies outside its day's hours, or is at a job that has been removed.
- A worked hour is a confirmed one that's over by the fair's clock. It leaves the roster only when an organizer says that the person didn't come, or removes the day.

Planning:
- Nobody is confirmed for a job that already has all the people it needs.
- Nobody is proposed for a job that has its minimum without them, in an hour when the plan leaves another job that their offer allows below its minimum.
- A move never takes a job below its minimum of confirmed people, and never changes when anyone works, even from an old screen.
- An organizer's press never confirms a job or an hour that they didn't choose or accept.
- After a yes, the volunteer has exactly the total for that day that their question gave.
- A day's new hours leave every confirmed hour inside them as it was, and take none that the organizer's question didn't list.

## Other rules
### The clock
- Everything is planned in whole hours, by the clock at the fair, and no shift runs past midnight. An hour that's over can't be proposed, confirmed, asked for or moved, and is never below a minimum. An offer needs at least one hour that isn't over.
- A cancel, a withdrawal or a change of hours can take the hour that's under way. The worked hours stay, and still count toward their offer. A cancel is refused once the whole shift is over, and so are new hours that leave out a worked one, with the reason and no question.
- Once a shift is over, "Didn't come" removes all of it. That asks first, and can't be undone. Its hours go back on offer unless the offer has been withdrawn, and the question says which.
- If the time zone is corrected to before a worked hour, that hour is no longer over. It stays on the roster, where it can be changed like any other, and its volunteer isn't proposed or asked for it again, even if they have withdrawn.

### Offers
- A new offer must be within the day's hours. A changed one must still fit its confirmed shifts, and may keep any hours that it had, but can only gain those within the day.
- Withdrawing an offer opens up its confirmed hours that are still to come. Disabling an account withdraws all of its offers.
- Making an offer deletes all but the newest ten of that member's withdrawn offers that had no hours worked. An old screen is then told that the offer is no longer there.

### Jobs
- A job is ruled out offer by offer. A removed one shows nowhere but in an open shift form that holds it, so it can't be unticked. One that's added with its name is ruled out by every offer that ruled it out, even one that was changed or sent while it was gone. Names compare as they do for duplicates, so " grill" is Grill.
- A job that's added again goes last in the list, without its needs, its minimum or its requests. An old screen that showed it can be used again.
- A job can't be renamed to a removed job's name while a standing offer rules out the removed one. If it has been, an old form that rules out the removed job rules out the renamed one.
- A job's minimum is from 0 to 99 people, starts at 0 and applies to every day. In an hour that needs fewer people, that need is the minimum. A minimum never blocks confirming, canceling or withdrawing.
- Changing a need or a minimum changes no confirmed shift. The plan shows anyone who is no longer needed as spare.

### Proposals and confirming
- Proposals first fill as many places up to the minimums as they can, counting confirmed people. Then they cover the most hours, and then make the fewest shifts. One offer may become several shifts, but they're only proposed back to back.
- Confirming a proposal or making a move leaves the other proposals alone, unless changing them fills more places up to the minimums, or as many and more hours. Confirming several saves all of them or none.
- The form for "Confirm this shift" opens with the offer's first proposal, or else its first allowed job and all its hours. Its boxes then change only by hand or after a confirm, whatever becomes of their job or hours. A press confirms just what they say, or is refused with the reason. The form is away while the offer has no hours left, and doesn't open if every job is ruled out.

### Gaps
- A gap ends where the number of people missing changes, or the number missing from the minimum. Gaps below the minimum come first, earliest first, and say "Can't run" and that number. If there's one, the gaps are listed even on a day with no offers.
- Once any job has a minimum, the plan totals the hours missing from the minimums, counting confirmed and proposed people, and its chart sets them apart by more than color. "Where help is needed" counts only confirmed people, and marks those hours and names their jobs.

### Moves
- A gap below the minimum suggests up to three people to move, ahead of those who could stay longer. Each is suggested for their longest confirmed stretch within the gap at one other job that can spare them, the earliest on a tie, and never across two of their offers. The longest is listed first, and then they go by name, whatever its case or accents.
- A move takes effect at once, without asking the volunteer. The rest of the shift stays, and so do their offer and any request to stay longer.
- A move is refused whole, with the reason, if they can no longer be moved from that job for all those hours, their offer has changed, or confirmed people now meet the gap's minimum in one of the hours.

### Staying longer
- A suggestion adds at most two hours, next to one offer's shifts, or next to the offer if it has none. It's never for hours that the person is waiting to answer for, or said no to under an offer that still stands. A no doesn't stop hours within an offer from being proposed.
- A gap suggests each person once: for the most that they could add, the earliest on a tie, and then under the offer that's earlier in the day. It lists up to three people, by the most hours added and then the fewest under that offer.
- A volunteer's question totals the extra hours and all of their confirmed hours that day, under any offer, including those already worked. The organizer's card counts their proposed hours too.
- Asking also confirms that offer's proposed shifts, and no other's. An offer has one open request at a time. It's hidden while its hours are covered or over, or couldn't be suggested, and a new request replaces a hidden one. A hidden one comes back with no email.
- A yes extends the offer and confirms the hours, with no second confirmation. Either answer is refused if any of the volunteer's shifts that day has changed since their screen showed the request, and they can then answer again.

### Changing a day
- "Change hours" saves at once unless confirmed hours would be lost. Its question lists each lost stretch with its person and job, the earliest first and then by name, whatever its case or accents. "Cut shifts and save" trims each shift at either end or both, and drops one that's wholly outside the new hours.
- If that list has changed since it was shown, even by becoming shorter or empty, nothing is saved and the new list is shown. If someone else has changed the day's hours, the question goes, and the form shows their change.
- Shortening a day clears the needs of the hours that are cut, and changes no offer, so lost hours may be proposed again within the new day. Lengthening it brings back no shift and no need.
- Removing a day deletes its offers and shifts, and emails whoever still expected to come.

### Email
- Members get an email when an organizer confirms, cancels or moves their shift, asks them to stay or withdraws their offer. Their own yes sends none. Organizers get one when confirmed hours are withdrawn, even before they've accepted their invitation.
- A move's email names both jobs, the hours and the day. A change of hours sends one email to each person who loses any, with the day, its new hours, and the jobs and hours that they lost.
- When an organizer withdraws an offer, its email gives the offer's day and hours, the jobs and hours that are lost, and any that the volunteer is still expected for that day. Neither list has an hour that's over.
- Someone's news reaches them in order. If their last email hasn't gone yet, the next begins with its news, so they may read that twice. An organizer who is made a member meanwhile gets only the news that's about themselves, unless the relay already has the email.

### The roster and Setup
- The roster's search finds the rows that show every word typed, in any column and whatever its case, even as part of a longer word. The total and the printout have just those rows. Day and Time sort by the calendar and the clock.
- Setup gives a day's date and its hours a line each, even on a phone.
