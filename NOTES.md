# Notes

## Open questions
- **May one offer become more than one shift?** We say yes. "Any three hours" may be two at the grill and then one washing up. The app only proposes such shifts back to back.
- **May a volunteer withdraw after a shift is confirmed?** We say yes, since they won't come either way. The hours still to come open up again, and the organizers are told.
- **Does saying yes to staying longer need a second confirmation?** We say no. The organizer asked for just those hours, so a yes extends the offer and confirms them.
- **Who may join?** Anyone who has the address and confirms their email. A member sees nothing about anyone else. To make it invitation only, change share/joining.stet.

## Rules that always hold
Who may see and do what:
- A visitor can only join, sign in or reset a password.
- A member sees the days, the jobs and how many people are still needed, and their own offers and shifts. They make, change and withdraw their own offers, and answer requests to stay longer.
- An organizer can do that too. They also set up the booth, see every offer and shift, confirm and cancel shifts, ask people to stay longer, withdraw an offer for someone, and invite or disable members.
- An admin is an organizer who also gives out roles.

The rules:
- Every shift is one unbroken stretch within what its volunteer offered: on that day, between those times, and never at a job that they ruled out.
- Nobody is given more hours than they offered.
- Nobody has two jobs at once.
- A new or changed offer never moves a confirmed shift.
- Only the volunteer can make, change or extend their offer.
- Only an organizer can confirm a shift, or ask for the hours that a volunteer's yes confirms.
- A withdrawn offer stays withdrawn, and can't be confirmed, even from an old screen.
- Nobody is confirmed for a job that already has all the people it needs.
- Only an organizer can change the booth, its days, its jobs or what they need.

## Other rules
- Everything is planned in whole hours, by the clock at the fair. No shift runs past midnight.
- An hour that's over can't be offered, proposed, confirmed or asked for.
- One person's offers can't overlap.
- A member sees a shift only once it's confirmed. They can't narrow an offer so that it no longer fits.
- Confirming one proposal leaves the others alone, unless changing them covers more hours. Confirming several saves all of them or none.
- A suggestion adds at most two hours, next to the person's shifts, or next to their offer if they have none. It's never for a job that they ruled out or for hours that they said no to.
- Asking someone for extra hours also confirms their proposed shifts. An offer has one open request at a time, which is hidden while its hours are covered or over.
- Lowering a need cancels nobody. The plan shows them as spare.
- Members get an email when a shift is confirmed or canceled, and when they're asked to stay. Organizers get one when confirmed hours are withdrawn.
- A job can't be removed, nor a day shortened, from under a confirmed shift. Removing a day deletes its offers and shifts, and emails whoever still expected to come.
- An offer allows any job that it doesn't rule out, including one that's added later.
- Disabling an account withdraws its offers that aren't over.
