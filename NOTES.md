# Notes

## Open questions about the spec
- Is the middle of case 2 in the ticket "A misleading day" meant to have the skirt needed by March 5? With March 4, it says that the dress "could be tried on from March 5". But the skirt's Cut and Hem are then booked for 150 of the 240 minutes through March 4, and the dress needs 120, so a visit on March 5 gets no fitting. The Schedule keeps rule 14 and the ticket's own definition, and adds no line there. With the skirt needed by March 5, it gives just the days that the case does.

## Rules that must always hold
1. No step after a fitting is ticked until that fitting is recorded, however the steps are ticked, unticked, added or moved.
2. No fitting is recorded while a step before it is unticked.
3. The Plan's suggested work never takes more minutes than the sewer has left. Removing a step, a garment or a person never gives back time that she spent.
4. The Plan only suggests a garment for a fitting if its wearer comes that day. The shortest goes first, and none is left out that would still fit.
5. A wearer sees only their own garments and visits, and never the sewer's notes, her hours or the Schedule.
6. A wearer can add, change and cancel only their own visits.
7. Only the sewer can change garments, people, her sewing time or her hours.
8. Every garment and every visit belongs to someone on the list of people.
9. A person's garments and visits are open to the sewers and that person's present account, and never to an account that was replaced.
10. No new record or move puts a garment's fittings out of date order.
11. The Schedule gives no day more sewing than it has time for, and schedules no minute of work twice.
12. A fitting is scheduled only on a day that its wearer comes, after all the sewing before it, and before any that follows it.
13. No minute of a step counts twice. Its logs, together with its tick or what's left, come to exactly its minutes.
14. If a wearer's only garment "could be tried on from" a day, adding a visit on that day gets the fitting booked.
15. A click outside a dialog never loses what was entered in it.
16. An earlier day's tick is never undone on a page without asking.

| Who | Sees | Can change |
|-|-|-|
| The sewer | Everything | Garments, steps, logs, fittings, people, her sewing time and hours, and anyone's visits, since some will phone |
| A wearer | Their own garments, with the steps, what's left of each and what was said at each fitting, and their own visits | Their own visits and password |
| Anyone else | The sign-in form | Nothing |

## Other rules
- A server holds one work list. The sewer can make someone else a sewer, and they then share all of it.
- Nobody joins by themselves. The sewer adds people, and invites those who have an email address. A child can be on the list without one.
- Someone can only be removed if they have no account and no garments. Someone with an account is locked out instead. Their visits stay in the plan, since they may still come.
- Someone who is locked out can be invited at a new address. She's asked first, since that ends the old account for good: it can't sign in, reset its password or be let back in, and its address is free for someone else. The person keeps their name, garments, ticks, fittings and visits. The new account is a wearer's, and is like any other invitation. If they aren't locked out, or the address is invalid or in use, even by their old account, nothing changes.
- Nobody is added or renamed to another person's name, ignoring capitals and spaces at either end. She's told to add an initial, and no invitation is sent. The capitals of someone's own name can always be changed. Two people who already share a name stay on the list, and either can be renamed. A sewer who is added by ADMIN_EMAIL gets a number if the name from her address is taken, as in "Rosa 2".
- A click or tap outside a dialog that has a form does nothing, for a wearer too. Cancel and Escape close it without saving.
- A garment stays with its wearer.
- The sewing steps between two fittings can be ticked in any order.
- If the next step's name or minutes has any text, "Done editing" adds it as "Add step" would, once, and then closes. If it's incomplete or refused, the editor stays open, keeps the typing and says why.
- She may remove an unrecorded fitting, move it or change it to sewing, which frees the steps after it. Only removing asks first.
- A garment isn't removed if its details, steps or notes have changed since she saw them. She's told, and can press again.
- A fitting can be recorded without a visit, since people drop in, for today or any day in the past year. Recording one can add alterations and a second fitting straight after it, and those stay if it's undone. If they would take the garment past 60 steps, nothing is recorded.
- The question before undoing a fitting says that any steps that it added will stay. A fitting's form names the next two steps after it, or those that there are, with their minutes, and says that it adds to them.
- A fitting isn't recorded for a day before that of any fitting above it, and the refusal names the latest such day. The same day is fine, and ticks don't limit it. Nor is one recorded fitting moved past another if that would put the later day first. Fittings that were already saved out of order stay so, and the garment can still be worked on.
- Ticks and fittings are undone from the last one back. A garment has up to 60 steps, each of 1 to 1,440 minutes.
- Unticking a step that was ticked on an earlier day asks first. The question names that day, and says that ticking it again will count as new sewing. Declining leaves it ticked. If the page was too far out of date to ask, the step stays ticked, she's told, and she can press again. A tick from today is undone without asking.
- A visit is for a whole day, from today to a year ahead. Each person has at most one on a day.
- Only ticks and logs use up the time that she entered, and passing days don't. Each that's made after the time was entered comes off it, and unticking the step or taking back the log gives that back. Removing the step, its garment or their wearer doesn't, so undo a mistake before removing it. A tick counts for the minutes that its step has now, less the step's logs, so lowering them gives time back, and raising them uses more. A step that's unticked and ticked again counts as newly sewn. Entering the time again starts afresh.
- If a step or a garment has any ticked or logged sewing, the question before removing it says that the time stays spent, and to untick it or take the log back first if it was a mistake. A recorded fitting isn't sewing.
- A garment's remaining work is what's left of the unticked sewing before its next fitting. The fitting's own minutes are spent during the visit, so they don't come out of the sewing time.
- The plan is for a day, so the garments of everyone who comes then share the same sewing time.
- Each visit day has its own time, and a tick or a log comes off every day whose time was entered before it, whoever the garment is for. The time stays with its day if a visit is moved.
- Of two garments with the same work left, the one that was added first goes first.
- A garment's "needed by" date doesn't change the Plan, which only warns if it falls before the visit, or before the wearer's next one for a garment that's stuck or won't be ready in time.
- Any time to spare goes to finishing garments that need no more fittings, again shortest first.

### Logs
- On a garment's page, the Plan and the Schedule's today, she can log whole minutes on any unticked sewing step, from 1 up to what's left of it. Other amounts are refused. The Schedule suggests the minutes that it gives that step today.
- Logs add up, and an unticked step that has any shows what's left of its minutes. Only what's left counts as work to do, wherever that's added up or compared.
- Logging all that's left ticks the step, and adds no log. A tick takes only the minutes that were left, and unticking gives back only those, and keeps the logs.
- A step that waits for a fitting can be logged on, but not for all that's left, since rule 1 forbids that tick.
- While a step is unticked, she can take back its last log, which gives the minutes back to the day and the entered times that they came off. If its logs have changed since she saw them, she's told, and can press again.
- Logs move with their step, and go when it's removed, which asks first. Their time stays spent. A garment that starts with another's steps gets none of its logs.
- Changing a step's minutes leaves its logs as they are. Lowering them to the logs' total or below is refused, even if it's ticked, and so is changing a step that has logs to a fitting. She's told why.

### Her hours
- Each weekday has a usual time of 0 to 24 hours, in whole minutes, which starts at 0. Any date in the Schedule can have its own time instead, 0 included, until she clears it. Other times and dates are refused.
- The Schedule runs from today to the last day that a visit can be on, which is 366 days ahead.
- Sewing that's ticked or logged today comes off today's time, down to zero, even if she then changes her hours. Unticking, taking back, removing and changing minutes count as in the Plan's countdown. A past day's unused time is gone.
- The Plan says what her hours come to from today through the day before its visit, less today's ticks and logs. They change neither the time that she entered there nor what it suggests.

### The Schedule
- Sewing for a fitting ends by the day before the visit, and sewing after an unrecorded fitting starts the next day at the soonest. Fittings take no sewing time, and two with no sewing between can share a visit. A step can be split over days, and all that's left of it counts until she logs or ticks it.
- A booking is possible if some arrangement of the sewing meets it and all earlier bookings. Ties go to the garment that was added first.
- Garments with a "needed by" date are booked first, earliest date first. Each fitting in turn gets its wearer's earliest possible visit. If all do, the remaining sewing is booked to end by that date, or else by the earliest possible later day. A date beyond the Schedule is booked as its last day.
- Then, visit day by visit day, the visitors' undated garments are booked for their next unbooked fitting where possible, shortest work first.
- Each day is filled in turn, keeping each garment's steps in their listed order. Booked sewing that may start goes first: the soonest due, and then the first booked. Free time goes to unbooked sewing that no fitting holds: dated garments first, by date, then the least work left before a fitting or the end, and then the first added.
- An unfinished garment shows the day of its last step, which may be a fitting, and any days late; or that it needs another visit, and the first day that it can be tried on with the sewing as scheduled; or that her hours won't get it that far within the year. Dated garments that are late or have no finishing day come first, by date, and are marked. The rest follow by the day that they show.
- If a dated garment has a fitting that isn't booked, the Schedule finds its first day for which that booking would be possible if the wearer came then. That counts only the bookings made before the garment's turn, and its own earlier fittings. If the day is earlier than the one shown, or none is shown, the garment adds that it "could be tried on from" then. That changes no booking, no day's sewing and no garment's place in the list.
- A garment with no steps has nothing to schedule, so it's only named below the others.
- Today also lists the steps that she has ticked or logged on today, once each, so that a slip can be mended. Ticking a split step ticks all that's left of it.
