# Ready for the Fitting

A home sewer's work list, arranged around the days that relatives can come to try things on.

She lists each garment as steps with minutes, and marks the fittings. Wearers sign in to follow their own garments and say when they can come. She picks a visit and enters the time that she has, and the app shows what can be ready to try on, shortest first, and what stays stuck until someone comes. She ticks a step when it's finished, or logs the minutes that she has sewn of it, and then only the rest counts as work. Only ticks and logs use up the time that she entered, and passing days don't.

The Schedule looks across all the visits, from today to a year ahead. She gives each weekday a usual time, and any date its own, and it says what to sew on each day, when each garment will be finished and what will be late. Garments with a "needed by" date are booked first, earliest date first, and another order might meet more dates. NOTES.md has the rules.

A garment that needs another visit can show two days:
- **"Needs another visit, from…"** is the first day that it can be tried on if the sewing is done as it's now scheduled.
- **"Could be tried on from…, if it's sewn sooner"** is the first day that a new visit could be booked for, which would move its sewing forward. Only a garment with a "needed by" date has it, and only if that's earlier or there's no other day. The wearer's other garments may take a new visit first.

## Starting it

    ADMIN_EMAIL=rosa@example.com ADMIN_PASSWORD=choose-a-password stet run

Open http://127.0.0.1:8080 and sign in with those, which makes you the sewer. Then add someone under People. With no mail settings, their invitation's link is printed in the terminal. `stet test` needs Node 22.15 or later, and Chromium for a few of the page's tests.

## What's proved and what's tested

`stet prove` shows the rules under these five headings for every input, except where one says that a part is only tested.

**Steps**
- A garment is never saved with a step ticked after an unrecorded fitting, or with a fitting recorded before its steps are ticked.
- No change puts a recorded fitting above one with an earlier day, unless those two were already saved that way.
- Ticking, unticking, recording, undoing, adding, changing, moving and removing a step each save just that change, with any steps that a fitting adds. No other step, tick, log, record or garment is touched. Undoing a fitting never unticks a sewing step.
- A garment is only removed if its details, steps and notes are still as she saw them, and no other is touched.
- The sewer can always tick, untick, add or move a step, unless that would break the first two rules, tick or untick a fitting, or add a 61st step, or the garment or step has gone, or it's refused by the next rule.
- An untick that says it's only for today's tick never undoes an earlier day's. That the page says so unless it has asked her is only tested.

**Logs**
- No minute of a step counts twice. Its logs, together with its tick or what's left, come to exactly its minutes, and they always leave at least one. A fitting never has a log.
- Logging adds just that log, or ticks the step if it's all that was left. She can log from 1 minute to all that's left on any unticked sewing step, unless that would tick a step that waits for a fitting. Any other log is refused.
- Taking back removes just the last log, and only if the step is unticked and its logs are still as she saw them.
- A step that has logs is never changed to a fitting, or shortened to their total or less.

**The Plan**
- It's for the day that she picked, if anyone comes then, or else for the next visit. It's made from all the garments, the people who come that day, and the time that she has left.
- The time left is what she entered for that day, less the ticks and logs made since, and is never below zero. A tick counts for the minutes that its step has now, or had when it was removed, less the step's logs.
- A new tick or log counts against every time that has been entered, and no earlier one counts against a new one, even if the clock is set back.
- Removing a step, a garment or a person never gives back time. The removed ticks and logs still count, for good, and no other tick, log or entered time is changed.
- The suggested work never adds up to more than the time left. A garment's work is what's left of its unticked sewing before its next fitting.
- Fittings are suggested only for that day's visitors, shortest first, and none is left out that would still fit. Every other garment that needs a fitting is listed as out of reach or stuck.
- Spare time goes to unfinished garments on the list that need no more fittings, once each, shortest first, until no other would fit.
- Two garments with the same work keep their order on the list. That the list has the oldest first is only tested.

**Her hours and the Schedule**
- Each of the Schedule's 367 days has its own time, or else its weekday's, or else none. Today's is less the sewing ticked or logged today, even if that's been removed, and is never below zero.
- Saving her week saves what she typed, and changes nothing but the week. That the form shows her saved week, and that a weekday she didn't retype keeps its time, is only tested.
- Setting or clearing a date's own time changes only that date. A time is refused just if it's blank, is over 24 hours or is for a day outside the Schedule.
- No day is given more sewing than it has time for. No step is given more than what's left of it, and one that's done is given none.
- A fitting is only on a day that its wearer comes. All the unticked sewing above it is on earlier days, and any below it is on later days. No step is scheduled unless each one above it is done or is scheduled in full.
- Every unfinished garment that has steps is listed. It's only given a finishing day if all its steps are scheduled by then, and one with a "needed by" date is marked just if it's late or has no finishing day.

So the Schedule never overfills a day or promises too early a finish, but one that scheduled nothing would meet those rules too. That it uses her time and everyone's visits, in the order that NOTES.md gives, is only tested. So is how many days late a garment is, and whether it's said to need another visit, and from when, or more hours. So is the day that it could be tried on from, and that a visit on that day gets the fitting booked. Those tests include a comparison with a slow model on 3,000 small, crowded work lists, where each possible new visit is tried too.

**Who sees and changes what**
- A saved garment can only be opened for a sewer or its wearer.
- A new garment is saved for the wearer that she chose, with no notes, ticks, logs or fitting records from another.
- A wearer's lists have all of their own garments and upcoming visits, and nobody else's.
- When a wearer asks for their name, garments or visits, or adds, changes or cancels a visit, the reply doesn't depend on the sewer's notes, her sewing time, her hours, or anyone else's name, garments or visits. That holds for refusals too. It says nothing of how long a reply takes.
- A wearer can't change someone else's visits, or any garment, person, sewing time or hours.
- A wearer can add a visit of their own on any day from today to a year ahead that they aren't already down for. Adding, changing or canceling one touches no other visit.
- Nobody is given a new name that's another person's, ignoring capitals and spaces at either end.
- Inviting someone at a new address keeps their name, and changes no garment, visit or other person on the list. That it needs them to be locked out, ends the old account and makes the new one a wearer's is only tested.
- No change leaves a garment or a visit whose person isn't on the list.

These are only tested:
- That a wearer learns nothing from any other request, such as signing in, and is refused the sewer's, which include logging, her hours and the Schedule. The tests find each kind of request by themselves.
- That an invitation gives the right account to the right person. The rules on who sees what rely on that.
- That a proper request succeeds, except where a rule above says when it's refused. For instance, that she can record a fitting or take back a log, and that she gets a Plan or a Schedule and not an error.
- Which day is today in her time zone.
- Which steps a new garment starts with.
- The Plan's time left, today's time and the work left over a series of changes, which are compared with a diary on random histories.
- What the Plan says that her hours come to, and the order of the Schedule's garments.
- That a list from before the Schedule, or from before logs, opens as it was.
- That a removed step's id isn't used again.
- The other rules about dates, accounts and invitations, and which day a refused fitting is told.
- Screens that are out of date, people acting at once, lost replies, crashes and restarts.
- Everything on the page, whose figures, lists, drawings and questions the tests read back. They also click, tap and drag outside each form's dialog, and package.stet forbids the widgets that close at such a click.

The proofs take Stet's store, sign-in, clock and comparison of names on trust, including that only a sewer reaches an export that takes `Staff`. Those about replies say nothing of a call that panics. The rules in src/state.stet are also checked on every change, and its `invariants` are checked at start-up on rows that another release saved.

## The code
- share/steps.stet says what a garment's steps mean, and src/step_changes.stet how they may change.
- src/progress.stet ticks steps and records fittings, and src/logbook.stet logs part of a step.
- src/planner.stet chooses the work, and src/countdown.stet keeps ticks and entered times in order.
- src/scheduling.stet makes the Schedule from her time in src/hours.stet. src/booking.stet books the sewing, asking src/room.stet what's possible, src/timetable.stet fills the days, and src/outlook.stet says how far each garment gets.
- src/state.stet has the saved data and its rules, and src/access.stet says who may see what. Most other files in src/ export what the page calls.
- src/terms.stet has the words that claims use for the saved data, and src/privacy.stet the proof about a wearer's replies. Neither is run.
- site/src/ is the page, starting at app.stet, and src/scenes/ tests it against the real server.

The page uses Stet's look, icons, avatars, dialogs, menus, tabs, toasts, tooltips and extra/sortable. It leaves out extra/data_table, since nothing here is a table of columns, and the combobox, since a plain select holds one family. With five screens and no repeated commands, it has no keyboard shortcuts.

## Putting it online
Stet's pages are experimental.

For a hosting service, run `stet release --verify --target x86_64-linux-gnu` and then `stet deploy docker`, which adds a Dockerfile and out/backup. Ship everything in out/, and give it these settings. `stet doc DEPLOY BACKUPS` has the rest.
- HOST=0.0.0.0 serves other machines, and PORT is 8080 by default. HOSTS lists the names that people call it by, separated by commas, such as notes.example.com or a router's nas.lan or nas.fritz.box. The server refuses any other, apart from an address or a local name such as localhost.
- STET_BEHIND_PROXY=https says that a proxy in front of it handles TLS. With no proxy, as on a local network, set it to `none`. Passwords and cookies then travel unencrypted.
- DATA is the folder that it saves in, which has to be on a disk that lasts. After the first start, set DATA_THERE=1, so that it won't start empty if that disk is missing. Back it up with `out/backup --from FOLDER --to NEW_FOLDER`, and never with cp.
- ADMIN_EMAIL and ADMIN_PASSWORD add the sewer. Use an address that's yours, since its mail can reset the password. If no sewer can sign in, a new address adds another. Any sewer can demote or lock out the others.
- TZ is the sewer's time zone, such as Europe/Lisbon, and says when a visit's day is over. Many containers are on UTC without it.
- SMTP is the mail relay's HOST:PORT, and SMTP_LOGIN is user:password@HOST if it needs a login. MAIL_FROM is the sender's address, and SITE_URL is where a mail's links lead.
