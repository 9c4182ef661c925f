# Notes

## Rules that must always hold
1. No step after a fitting is ticked until that fitting is recorded, however the steps are ticked, unticked, logged on, added or moved.
2. No fitting is recorded while a step before it is unticked.
3. The Plan's suggested work never takes more minutes than the sewer has left. Removing a step, a garment or a person never gives back time that she spent.
4. The Plan only suggests a garment for a fitting if its wearer comes that day. The shortest goes first, and none is left out that would still fit.
5. A wearer sees only their own garments and visits, and never the sewer's notes, her hours or the Schedule. Someone who isn't signed in sees only the way to sign in.
6. A wearer can add, change and cancel only their own visits.
7. Only the sewer can change garments, people, her sewing time or her hours.
8. Every garment and every visit belongs to someone on the list of people.
9. A person's garments and visits are open to the sewers and that person's present account, and never to an account that was replaced.
10. No new record or move puts a garment's fittings out of date order.
11. The Schedule gives no day more sewing than it has time for, and schedules no minute of work twice.
12. A fitting is scheduled only on a day that its wearer comes, after all the sewing before it, and before any that follows it.
13. No minute of a step counts twice. Its logs, together with its tick or what's left, come to exactly its minutes.
14. If a wearer's only garment "could be tried on from" a day, adding a visit on that day gets the fitting booked.
15. A click, tap or drag outside a dialog never loses what was entered in it.
16. An earlier day's tick is never undone on a page without asking.

## Other rules

### People and visits
- A server holds one work list. The sewer can make someone else a sewer, and they then share all of it.
- Nobody joins by themselves. The sewer adds people, and invites those who have an email address. A child can be on the list without one. Anyone with an account can change their own password.
- Someone can only be removed if they have no account and no garments. Someone with an account is locked out instead. Their visits stay in the plan, since they may still come.
- Someone who is locked out can be invited at a new address. She's asked first, since that ends the old account for good: it can't sign in, reset its password or be let back in, and its address is free for someone else. The person keeps their name, garments, ticks, fittings and visits. The new account is a wearer's, and is like any other invitation. If they aren't locked out, or the address is invalid or in use, even by their old account, nothing changes.
- Nobody is added or renamed to another person's name, ignoring capitals and spaces at either end. She's told to add an initial, and no invitation is sent. The capitals of someone's own name can always be changed. Two people who already share a name stay on the list, and either can be renamed. A sewer who is added by ADMIN_EMAIL gets a number if the name from her address is taken, as in "Rosa 2".
- A visit is for a whole day, from today to a year ahead, which is 366 days. Each person has at most one on a day. The sewer can add, change and cancel anyone's, since some will phone.

### Garments and steps
- A garment stays with its wearer, who sees its steps, what's left of each and what was said at each fitting.
- A garment has up to 60 steps, each of 1 to 1,440 minutes. One that starts with another's steps gets none of its ticks, logs, records or notes.
- The sewing steps between two fittings can be ticked in any order. Across a fitting, ticks and records are undone from the last one back.
- She may remove an unrecorded fitting, move it or change it to sewing, which frees the steps after it.
- She's asked before removing a garment, a fitting, or a step that's ticked or has logs. If it has any ticked or logged sewing, the question says that the time stays spent, and to untick it or take the log back first if it was a mistake.
- A garment isn't removed if its details, steps or notes have changed since she saw them, and a log isn't taken back if its step's logs have. She's told, and can press again.
- The question before unticking an earlier day's step names that day, and says that ticking it again will count as new sewing. If the page was too far out of date to ask, the step stays ticked, she's told, and she can press again. A tick from today is undone without asking.
- If the next step's name or minutes has any text, "Done editing" adds it as "Add step" would, once, and then closes. If it's incomplete or refused, the editor stays open, keeps the typing and says why.
- A dialog that has a form ignores a click outside it. Cancel and Escape close it without saving.

### Fittings
- A fitting can be recorded without a visit, since people drop in, for today or any day in the past year.
- Recording one can add alterations and a second fitting straight after it. If they would take the garment past 60 steps, nothing is recorded. They stay if it's undone, and the question before undoing says so. A fitting's form names the next two steps after it, or those that there are, with what's left of their minutes, and says that it adds to them.
- A fitting that's refused for its day is told the latest day of those above it. Two can share a day, and the days of ticks don't count. Fittings that were already saved out of date order stay so, and the garment can still be worked on.

### Logs
- On a garment's page, the Plan and the Schedule's today, she can log whole minutes on any unticked sewing step, from 1 up to what's left of it. Other amounts are refused. The Schedule suggests the minutes that it gives that step today.
- Logs add up, and an unticked step that has any shows what's left of its minutes. Only what's left counts as work to do, wherever that's added up or compared.
- Logging all that's left ticks the step, and adds no log. So a step that waits for a fitting can be logged on, but not to its end.
- While a step is unticked, she can take back its last log.
- A step keeps its logs when it's ticked, unticked, moved or changed. Lowering its minutes to the logs' total or below is refused, even if it's ticked, and so is changing it to a fitting. She's told why.

### Time spent
- Only ticks and logs spend her time. A log counts for its own minutes. A tick counts for the minutes that its step has now, less the step's logs, so lowering them gives time back, and raising them uses more. A fitting counts for nothing, since its minutes are spent during the visit.
- Each tick or log comes off two things, down to zero, whoever the garment is for. One is every time that she entered on the Plan before making it. The other is the Schedule's time for the day that it was made on, even if she then changes her hours.
- Unticking a step or taking back a log gives its minutes back to those two, and a step that's ticked again counts as newly sewn. The ticks and logs of a step that's removed count for good.
- Passing days don't use up a time that she entered on the Plan, and entering it again starts afresh. In the Schedule, a past day's unused time is gone.

### The Plan
- The Plan is for a day, so the garments of everyone who comes then share one sewing time. Each visit day has its own time, which stays with the day if a visit is moved.
- A garment's remaining work is what's left of the unticked sewing before its next fitting. Of two with the same work, the one that was added first goes first.
- Any time to spare goes to finishing garments that need no more fittings, again shortest first.
- The Plan only uses a "needed by" date to warn that it falls before the visit, or before the wearer's next one for a garment that's stuck or won't be ready in time.
- The Plan says what her hours come to from today through the day before its visit, less today's time spent.

### The Schedule
- The Schedule covers the days that a visit can be on. Each weekday has a usual time of 0 to 24 hours, in whole minutes, which starts at 0. Any of its dates can have its own time instead, 0 included, until she clears it. Other times and dates are refused.
- Sewing for a fitting ends by the day before the visit, and sewing after an unrecorded fitting starts the next day at the soonest. Two fittings with no sewing between can share a visit. A step can be split over days, and all that's left of it counts until she logs or ticks it.
- A booking is possible if some arrangement of the sewing meets it and all earlier bookings. Ties go to the garment that was added first.
- Garments with a "needed by" date are booked first, earliest date first. Each fitting in turn gets its wearer's earliest possible visit. If all do, the remaining sewing is booked to end by that date, or else by the earliest possible later day. A date beyond the Schedule is booked as its last day.
- Then, visit day by visit day, the visitors' undated garments are booked for their next unbooked fitting where possible, shortest work first.
- Each day is filled in turn, keeping each garment's steps in their listed order. Booked sewing that may start goes first: the soonest due, and then the first booked. Free time goes to unbooked sewing that no fitting holds: dated garments first, by date, then the least work left before a fitting or the end, and then the first added.
- An unfinished garment shows the day of its last step, which may be a fitting, and any days late; or that it needs another visit; or that her hours won't get it that far within the year. Dated garments that are late or have no finishing day come first, by date, and are marked. The rest follow by the day that they show. A garment with no steps is only named below the others.
- The day that a garment "could be tried on from" counts only the bookings made before its turn, and those for its own earlier fittings.
- Today also lists the steps that she has ticked or logged on today, once each, so that a slip can be mended. Ticking a split step ticks all that's left of it.
