# Reviews
**Still open:** bugs 3 and 4 of the first review, and bug 3 of the second. The others have been fixed. Of the behaviors that were put to the owner, a shortened day no longer stops an offer from being changed, and the rest were accepted.

## 2027-01-09, of d19f679
Four bugs were found. None loses a confirmed shift or lets anyone change what isn't theirs.

**Tried, on the built server, in Chromium and in scenes:** "Change hours" with a slow network, a reload, Escape and six accepts at once; a shortened day followed by offers, requests and its removal; people with two offers; a visitor and a member on others' calls; repeated invitations; names with control characters, markup and emoji; the years 0 and 9999; a restart, and one while the mail relay was down; printing and searching rosters of up to 100 shifts; 600 small days against the best possible plan; and 300 offers of 24 hours each.

### Bugs, worst first
Unless it says otherwise, the booth is open on Saturday from 8 am to 2 pm, and Grill needs one all day.

**1. A request to stay longer ignores the person's other offer, so they say yes to 4 hours and get 6.**
- Input: Ann offers 8 to 10, and separately 12 to 2. She's confirmed for Grill from 8 to 10, and is asked to stay until noon. Her screen shows the request. An organizer then confirms her for 12 to 2, and she presses "Yes, I can" before her screen has caught up.
- Right: the yes is refused, and she's asked again. NOTES.md says "An answer is refused if the volunteer's shifts have changed since their screen showed the request." The new question should total 6 hours, since she'd work from 8 to 2 without a break.
- Seen: her screen said "2 hours in all" and "That would make it 4 hours." The yes was saved, and it then said "6 hours in all".
- The total is wrong with no race too. With both shifts confirmed before the request, she's still told "That would make it 4 hours." The organizer's card for the gap lists her twice, as "could stay until noon" and "could start at 10 am", each with "4 hours in all".

**2. Searching the roster for a day or a time that it shows finds nothing.**
- Input: confirm 28 shifts on Saturday, January 16, and 28 on Sunday. On Roster, search for "Saturday".
- Right: the 28 rows that say "Saturday, January 16". The Day column has no filter, so this is how an organizer would print one day's roster.
- Seen: "0 shifts, 0 hours", and no rows. The same goes for "Sunday", "January", "noon", "8 am", and a volunteer's name with "Saturday". "Grill" works, and so does "2027-01-16", which isn't on the screen.

**3. Removing a day that closed early tells those who worked it that the booth won't open.**
- Input: Grill needs two. Ann offers and is confirmed for 8 to 2, and Bo for 12 to 2. At 10 on Saturday, cut the day to 8 to 12. At 12:30, remove the day.
- Right: no email. NOTES.md says that it "emails whoever still expected to come". The booth has closed, both were told of the cut, and Ann's screen says "There are no fair days coming up."
- Seen: Ann and Bo each got "The booth won't open on Saturday, March 6 after all."

**4. On a slow connection, a correction in the needs table is lost.**
- Input: replies take 2 seconds, and Till needs 1 at 9 am. Type 3 in that box and press Tab. Before the reply comes, go back, type 1 and press Tab.
- Right: 1 is saved. It was typed last, and the screen says "Each number is saved as soon as you change it."
- Seen: the box jumped back to 1 as soon as the 3 was sent. It later became 3, and 3 stayed saved, with no message. Replies of 0.6 seconds do it too. A correction to any other number is saved.

### For the owner to decide
Each of these was seen, and may be what you want.
- **The planner can leave a gap on a day with only three offers.** README.md says that it may miss the best plan. Of the 600 small days, it lost an hour on one and made more shifts than it needed on one, and it never filled less of the minimums. The first: Grill needs one from 11 to 2, and Till, whose minimum is 1, needs two at 9 and one from 10 to 12. The offers are any 2 hours from 11 to 2, any 2 from 10 to 2 but never Grill, and all of 9 to 12. It covers 5 hours and leaves the second person as a backup. Giving them Till at 11, and the third person Grill then, covers 6.
- **Hours that were really worked can leave the roster in two ways that NOTES.md allows.** Closing at 10 when it's 10:55 takes that hour from Ann, who has been there since 8. And once the time zone is then corrected from Chicago to Los Angeles, her withdrawal takes 8 to 10 too, with no way to put it back.
- **Once a day is shortened, a member can't change an offer without giving up hours.** Ann offers 8 to 2, and the day is cut to 8 to 12. Ticking "never at Grill" is refused with "The booth is only open from 8 am to noon that day", though her form still lists 2 pm. If she narrows it, those hours stay off offer when the day is lengthened again.
- **An invitation as an organizer starts their mail before it's accepted.** So a mistyped address gets "Ann has withdrawn from Grill…" until the invitation is deleted.
- **News is dropped if the mail relay is down for days.** After 5 hours and a restart, Ann got the email about her cut shift. After 80 hours she never did.
- **The heaviest day takes over the second that NOTES.md promises,** as README.md warns. With 300 offers of 24 hours and needs that swing between 0 and 99, planning took 1.3 s, and confirming all 7,200 shifts 2.9 s.

## 2027-01-09, a second review, of 7eb34c3
Three more bugs were found. None loses data or lets anyone change what isn't theirs. The code hasn't changed since the review above, so its four are still open.

**Tried, on the built server and in Chromium:** forms that are open while someone else changes the jobs, the hours or the offers; typing across the needs table, fast and offline; joining, invitations, signing out and being disabled with a screen open; two admins demoting each other at once; phone screens with long names and a 24-hour day; sorting and printing a roster of 300 shifts; a relay that defers or refuses 8 of 12 recipients; ten kills while six members were saving; a data file cut short; two servers on one folder; and an upgrade from 65140c2 with a letter waiting.

We also played about 18,000 random calls over 540 days, with minimums, several offers each and hours passing. Every proposal, request and move that was taken from the plan was accepted, the gaps added up, and no confirm or move changed the other proposals without filling more.

### Bugs, worst first
The booth is open on Saturday from 8 am to 2 pm, and Grill and Till each need one all day.

**1. "Confirm this shift" can confirm a job that the organizer didn't choose.**
- Input: Bo offers any 3 hours from 8 to 2, and is proposed for Till. On the plan, the organizer presses his name. The form says Till, so they leave that, and choose 11 am to 1 pm. Cy then offers all day, but never Grill. A few seconds later, the organizer presses "Confirm this shift".
- Right: Bo gets Till from 11 to 1, which was still open, or else the press is stopped. The "Confirm" button beside his name is stopped after the same offer from Cy, with "this has changed since you opened it".
- Seen: the Job box changed to Grill by itself, with no message. Bo was confirmed for Grill from 11 to 1, and was emailed that.
- If the organizer touches none of the boxes, all three change. "Till, 9 am to noon" became "Grill, 8 am to 11 am", and a press a tenth of a second later confirmed that.

**2. Someone who still has a shift is emailed that their offer for the day is withdrawn.**
- Input: Ann offers 8 to 10, and separately 12 to 2, and is confirmed for Grill in both. An organizer opens the second offer, and withdraws it.
- Right: her email says which offer went, since she's still expected at 8. The organizers' email does: "Ann has withdrawn from Grill from noon to 2 pm".
- Seen: all that she's told is "An organizer has withdrawn your offer for Saturday, January 16." That reads as if she needn't come, but the roster still has her from 8 to 10.

**3. A long job name is cut off, or makes a shift's hours hard to read.**
- Input: add the jobs "Pancake griddle north" and "Serving and coffee urns", which are within the 24 characters allowed. Confirm Ann for the second from 8 to noon.
- Right: the name and the hours can be read.
- Seen: on a phone that's 390 pixels wide, her offer's dialog puts the hours on five lines, as "8", "am", "to", "noo" and "n". At 1,280 pixels, the needs table cuts the first name off at "Pancake griddle nor", though half of the table is empty.

### For the owner to decide
Each of these was seen, and may be what you want. Only Grill needs anyone here.
- **A disabled admin can get back in by an invitation that they sent earlier.** An admin invited a second address as an admin, and was then disabled. That link still worked, and gave an admin's account. So check People for invitations when an admin leaves.
- **"Didn't come" can take away hours that were worked.** Ann is confirmed from 8 to 10, and says yes to staying until noon, which makes one shift. If she goes home at 10 after all, the only choice after noon is to remove all four hours, for good.
- **A hidden request comes back without telling the volunteer.** Ann is emailed a request for 12 to 2. Bo is confirmed for those hours, so she has nothing to answer when she signs in. When Bo withdraws, she gets no email, but the plan shows her under "Waiting for an answer" and says "There's nobody else to ask."
- **Hours that someone said no to can still be proposed.** Ann offers any 3 hours from 8 to 2, is confirmed from 8 to 11, and says no to 11 to 1. Once the day is changed to start at 10, she's proposed for just those hours.
- **A gap doesn't mention someone who offered its hours, if they'd have a break first.** Ann offers all of 8 to 2 and is confirmed from 8 to 10. Bo offers and has 10 to 12. The gap from 12 to 2 only suggests that Bo stay longer than he offered.
- **"Where to report" loses its line breaks.** Three lines reach the members as "Gate 2 Ask for Pat 555 0100".
