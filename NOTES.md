# Notes

## Open questions
- **Should an hour stay worked if the time zone is then corrected to before it?** We say no, since by the right clock it hadn't happened yet. It stays on the roster, but a cancel or a withdrawal can then remove it. We could instead keep every hour that has ever been over.

## Rules that always hold
Who may see and do what:
- A visitor can only join, sign in or reset a password. Anyone who has the address and confirms their email may join.
- A member sees the days, the jobs and how many people are still needed, and their own offers and shifts. They make, change and withdraw their own offers, and answer requests to stay longer. They see nothing about anyone else.
- An organizer can do that too. They also set up the booth, see every offer and shift, confirm and cancel shifts, ask people to stay longer, withdraw an offer for someone, and invite or disable members.
- An admin is an organizer who also gives out roles.

The rules:
- Every shift is one unbroken stretch within what its volunteer offered: on that day, between those times, and never at a job that they ruled out.
- Nobody is proposed, suggested, asked or confirmed for a job that their offer ruled out, even if it was removed and added again.
- Nobody is given more hours than they offered.
- Hours that were worked leave a day's roster only when an organizer says that the person didn't come, or removes the day.
- Nobody has two jobs at once.
- One person's offers can't overlap, unless one has been withdrawn.
- A new or changed offer never moves a confirmed shift to another day, hour or job.
- Only the volunteer can make, change or extend their offer.
- Only an organizer can confirm a shift, or ask for the hours that a volunteer's yes confirms.
- A withdrawn offer stays withdrawn, and can't be confirmed, even from an old screen.
- Nobody is confirmed for a job that already has all the people it needs.
- No email tells a member about anyone else, and a disabled account gets no news.
- Every offer is for a day when the booth is open. A job can't be removed, nor a day shortened, from under a confirmed shift.
- Only an organizer can change the booth, its days, its jobs or what they need.

## Other rules
- Everything is planned in whole hours, by the clock at the fair. No shift runs past midnight.
- An hour that's over can't be proposed, confirmed or asked for, and an offer needs at least one that isn't. It may begin in one that is.
- One offer may become several shifts, such as two hours at the grill and then one washing up. The app only proposes those back to back.
- A job that's ruled out in one offer isn't ruled out in that person's others.
- A volunteer may withdraw after a shift is confirmed. The hours still to come open up again.
- A withdrawn offer keeps the hours that were worked. Nobody is proposed or asked for those again, even if correcting the time zone brings them back.
- Making an offer deletes all but the newest ten of that member's withdrawn offers that had no hours worked. An old screen is then told that the offer is no longer there.
- Canceling a shift that's under way keeps its hours that are over, and they still count toward the offer. A cancel that arrives once the whole shift is over is refused.
- Once a shift is over, an organizer can remove it with "Didn't come". That asks first, and can't be undone. Its hours go back on offer, unless the offer has been withdrawn, and the question says which.
- A member sees a shift only once it's confirmed. They can't narrow an offer so that it no longer fits.
- Confirming one proposal leaves the others alone, unless changing them covers more hours. Confirming several saves all of them or none.
- A suggestion adds at most two hours, next to one offer's shifts, or next to the offer if it has none. It's never for a job that this offer rules out. Nor is it for hours that the person said no to under any offer of theirs that still stands.
- Asking someone for extra hours also confirms their proposed shifts. An offer has one open request at a time. It's hidden while its hours are covered or over, or couldn't be suggested, and a new request replaces a hidden one.
- A yes to staying longer extends the offer and confirms those hours, with no second confirmation.
- An answer is refused if the volunteer's shifts have changed since their screen showed the request. They can answer again.
- A removed job shows nowhere, and can't be unticked. One that's added with its name is ruled out by every offer that ruled it out, even one that was changed or sent while it was gone. Names compare as they do for duplicates, so " grill" is Grill.
- A job that's added again goes last in the list, without its needs or its requests. An old screen that showed it can be used again.
- A job can't be renamed to a removed job's name while an offer that isn't withdrawn rules out the removed one. If it has been, an old form that rules out the removed job rules out the renamed one.
- Lowering a need cancels nobody. The plan shows them as spare. Shortening a day clears the needs of the hours that are cut.
- Members get an email when an organizer confirms or cancels a shift, asks them to stay or withdraws their offer. Their own yes sends none. Organizers get one when confirmed hours are withdrawn.
- Someone's news reaches them in order. If their last email hasn't gone yet, the next begins with its news, so they may read that twice. An organizer who is made a member meanwhile gets only the news that's about themselves, unless the relay already has the email.
- Removing a day deletes its offers and shifts, and emails whoever still expected to come.
- Disabling an account withdraws all of its offers. The hours that were worked stay on the roster.
