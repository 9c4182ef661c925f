# Ready for the Fitting

This is a web app for someone who sews at home for friends and relatives. A garment can only get so far before its wearer has to try it on, so the app arranges her limited hours around the days that they can come.

She lists each garment as steps with minutes, and marks the fittings. Wearers sign in to follow their own garments and say when they can come. She ticks a step when it's finished, or logs the minutes that she has sewn of it. Two screens then tell her what to sew.

- **The Plan** is for one visit. She enters the time that she has before it, and sees what can be ready to try on, shortest first, and what stays stuck until someone comes.
- **The Schedule** looks across all the visits, from today to a year ahead. It goes by her usual hours, which the Plan's suggestions don't use. It says what to sew on each day, when each garment will be finished and what will be late. Garments with a "needed by" date are booked first, earliest date first, and another order might meet more dates.

NOTES.md has the rules in full.

## Making a first plan

Start the server from this folder. It saves its list in data/, and this example begins with an empty one.

    ADMIN_EMAIL=rosa@example.com ADMIN_PASSWORD=choose-a-password stet run

1. Open http://127.0.0.1:8080 and sign in with that address and password, which makes you the sewer.
2. Under **People**, type the name Maya, and press "Add to the list".
3. Under **Garments**, press "New garment". Call it Linen skirt, choose the kind Skirt, say that it's for Maya, and press "Add garment". It starts with a skirt's usual steps, which are 30 and 40 minutes of sewing, a fitting, and then 70 and 30 more.
4. Under **Visits**, press "Add a visit". Choose Maya and the day that's three days from today, and press "Add the visit".
5. The **Plan** now says "Maya comes in 3 days". Enter 2 hours, and press "Make the plan". The skirt is under "Can be ready to try on", and the Plan says "1 h 10 min planned, with 50 min to spare".
6. Under **Schedule**, press "Change my week", give each of the seven days 1 hour, and press "Save". The skirt finishes in five days:

   | Day | What's scheduled | To spare |
   |-|-|-|
   | Today | Cut out the pieces, and 30 min of the darts | 0 min |
   | Tomorrow | The last 10 min of the darts | 50 min |
   | In 3 days | The fitting with Maya | 1 h |
   | In 4 days | 1 h of the zip and waistband | 0 min |
   | In 5 days | The last 10 min of those, and the hem | 20 min |

7. Tick "Cut out the pieces". Today now has "30 min left of 1 h", and the Plan says "You had 2 h, and have since sewn 30 min."

### Inviting a wearer
If you give someone an email address under People, they're mailed a link to choose a password. With no mail settings, the link is printed in the terminal instead. People says "Invited" until they have used it. It still says that if the mail was refused or the link's week is over, so choose "Invite again" from their menu in either case.

### The two "tried on" days
A garment that needs another visit can show two days on the Schedule:
- **"Needs another visit, from…"** is the first day that it can be tried on if the sewing is done as it's now scheduled.
- **"Could be tried on from…, if it's sewn sooner"** is the first day that a new visit could be booked for, which would move its sewing forward. Only a garment with a "needed by" date has it, and only if that's earlier or there's no other day. The wearer's other garments may take a new visit first.

## What's proved and what's only tested

`stet prove` shows that a rule holds for every input, and `stet test` tries chosen and generated cases. The tests need Node 22.15 or later, and a few need Chromium.

### Proved
**Steps**
- No garment is saved with a step ticked after an unrecorded fitting, or with a fitting recorded before its steps are ticked.
- No change puts two recorded fittings out of date order, unless they were already saved that way.
- Each change to a step saves just that change, with any steps that a fitting adds, and touches no other garment.
- No minute counts twice. A step's logs, together with its tick or what's left, come to exactly its minutes.

**Her time**
- The Plan's time left is what she entered, less the ticks and logs made since, down to zero.
- Each day of the Schedule has its own time or else its weekday's, and today's is less what she has sewn today.
- Removing a step, a garment or a person never gives time back.

**The Plan**
- The suggested work never takes more than the time left.
- Fittings are suggested only for that day's visitors, shortest first, and none is left out that would still fit. Every other garment that needs one is listed as out of reach or stuck.
- Spare time goes to garments that need no more fittings, shortest first, until no other would fit.

**The Schedule**
- No day gets more sewing than it has time for, and no step gets more than what's left of it.
- A fitting is on a day that its wearer comes, after the sewing above it and before any below it.
- A garment is only given a finishing day if all its steps are scheduled by then. One with a "needed by" date is marked just if it's late or has no finishing day.

**People**
- A wearer's lists have all of their own garments and upcoming visits, and nobody else's.
- The replies to a wearer's requests about their name, garments and visits don't depend on the sewer's notes, her time or anyone else's data.
- A wearer can't change someone else's visits, or any garment, person, sewing time or hours.
- No change gives someone another person's name, or leaves a garment or a visit whose person isn't on the list.

### Only tested
- **That the Schedule makes good use of her time.** One that scheduled nothing would meet the proved rules too. So its days, its fittings, its days late and both "tried on" days are compared with a slow model, on 3,000 small, crowded work lists.
- **Everything on the page.** The tests read back its figures, lists and questions, against the real server.
- **Accounts and invitations.** That includes giving the right account to the right person, which the proofs about wearers rely on. It also includes that a wearer is refused the sewer's requests, and learns nothing from any other.
- **That a proper request succeeds,** such as recording a fitting or asking for a Plan. This is proved for only a few, such as ticking and logging.
- **Dates and mishaps.** The tests cover her time zone, screens that are out of date, people acting at once, lost replies, crashes, and lists that earlier releases saved.

Take any other rule in NOTES.md as only tested. The proofs trust Stet's store, sign-in and clock, including that only a sewer reaches an export that takes `Staff`. They say nothing of a call that panics, or of how long a reply takes.

## The code
The server is in src/, the page is in site/, and both use share/. AGENTS.md says how to change them.

- src/state.stet says what's saved, src/state_rules.stet what every change has to follow, and src/access.stet who may see what.
- share/steps.stet says what a garment's steps mean, and src/step_changes.stet how they may change. src/progress.stet ticks steps and records fittings, and src/logbook.stet logs part of a step.
- share/time_spent.stet turns ticks and logs into time spent. src/countdown.stet takes that off the time that she entered, and src/hours.stet takes it off today's.
- src/planning.stet makes the Plan, for which src/planner.stet chooses the work.
- src/scheduling.stet makes the Schedule. src/booking.stet books the sewing, asking src/room.stet what's possible, src/timetable.stet fills the days, and src/outlook.stet says how far each garment gets.
- src/routes.stet lists the files that export what the page calls.
- src/terms.stet has the words that claims use for the saved data, and src/privacy.stet the proof about a wearer's replies. Neither is run.
- site/src/app.stet imports each screen. A part that several screens draw is in a file that's named for it, such as fitting_row.stet.
- Each x.tests checks x.stet, src/scenes/ tests the page, and src/helpers/ has all that the tests share. test/ has scripts for the built server.

The page uses Stet's look, icons, avatars, dialogs, menus, tabs, toasts, tooltips and extra/sortable. It leaves out extra/data_table, since nothing here is a table of columns, and the combobox, since a plain select holds one family. With five screens and no repeated commands, it has no keyboard shortcuts.

## Putting it online
Stet's pages are experimental.

For a hosting service, run `stet release --verify --target x86_64-linux-gnu` and then `stet deploy docker`, which adds a Dockerfile and out/backup. Ship everything in out/, and give it these settings. `stet doc DEPLOY BACKUPS` has the rest.
- HOST=0.0.0.0 serves other machines, and PORT is 8080 by default. HOSTS lists the names that people call it by, separated by commas, such as notes.example.com or a router's nas.lan or nas.fritz.box. The server refuses any other, apart from an address or a local name such as localhost.
- STET_BEHIND_PROXY=https says that a proxy in front of it handles TLS. With no proxy, as on a local network, set it to `none`. Passwords and cookies then travel unencrypted.
- DATA is the folder that it saves in, which has to be on a disk that lasts. After the first start, set DATA_THERE=1, so that it won't start empty if that disk is missing. Back it up with `out/backup --from FOLDER --to NEW_FOLDER`, and never with cp.
- ADMIN_EMAIL and ADMIN_PASSWORD add the sewer. Use an address that's yours, since its mail can reset the password. A new ADMIN_EMAIL adds a sewer even while another can sign in, and the earlier one stays. So if you mistyped one, start again with the right address, and then lock out the mistyped one under People. Any sewer can demote or lock out the others.
- TZ is the sewer's time zone, such as Europe/Lisbon, and says when a visit's day is over. Many containers are on UTC without it.
- SMTP is the mail relay's HOST:PORT, and SMTP_LOGIN is user:password@HOST if it needs a login. MAIL_FROM is the sender's address, and SITE_URL is where a mail's links lead.
