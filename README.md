# Ready for the Fitting

A home sewer's work list, arranged around the days that relatives can come to try things on.

She lists each garment as steps with minutes, and marks the fittings. Wearers sign in to follow their own garments and say when they can come. She picks a visit and enters the time that she has, and the app shows what can be ready to try on, shortest first, and what stays stuck until someone comes. The plan counts down as she ticks. NOTES.md has the rules.

## Starting it

    ADMIN_EMAIL=rosa@example.com ADMIN_PASSWORD=choose-a-password stet run

Open http://127.0.0.1:8080 and sign in with those, which makes you the sewer. Then add someone under People. With no mail settings, their invitation's link is printed in the terminal. `stet test` needs Node 22.15 or later, and Chromium for a few of the page's tests.

## What's proved and what's tested

`stet prove` shows these for every input:
- A garment is never saved with a step ticked after an unrecorded fitting, or with a fitting recorded before its steps are ticked. The function that decides on a tick refuses for no other reason.
- The planner's work never adds up to more than the minutes that it's given. A garment's work is all its unticked sewing before its next fitting.
- The planner suggests fittings only for the visitors that it's given, takes the shortest first, and leaves out none that would still fit. Every other garment that needs a fitting is listed as out of reach or stuck.
- A saved garment can only be opened for a sewer or its wearer.
- No mutation lets a wearer change someone else's visits, or any garment, person or sewing time.
- No mutation leaves a garment or a visit whose person isn't on the list.

These are only tested:
- That the planner is given the right visitors and the minutes that she has left, and how it breaks a tie.
- That a wearer's replies give away nothing about other people's garments or visits, or the sewer's notes.
- The rules about dates, accounts and invitations.
- Screens that are out of date, people acting at once, lost replies, crashes and restarts.
- Everything on the page, whose figures, lists and drawings the tests read back.

The proofs take Stet's store and its sign-in on trust.

## The code
- share/steps.stet says what a garment's steps mean, and src/step_changes.stet how they may change.
- src/planner.stet chooses the work.
- src/state.stet has the saved data and its rules, and src/access.stet says who may see what. Most other files in src/ export what the page calls.
- site/src/ is the page, starting at app.stet, and src/scenes/ tests it against the real server.

The page uses Stet's look, icons, avatars, dialogs, menus, tabs, toasts, tooltips and extra/sortable. It leaves out extra/data_table, since nothing here is a table of columns, and the combobox, since a plain select holds one family. With four screens and no repeated commands, it has no keyboard shortcuts.

## Putting it online
Stet's pages are experimental.

For a hosting service, run `stet release --verify --target x86_64-linux-gnu` and then `stet deploy docker`, which adds a Dockerfile and out/backup. Ship everything in out/, and give it these settings. `stet doc DEPLOY BACKUPS` has the rest.
- HOST=0.0.0.0 serves other machines, and PORT is 8080 by default. HOSTS lists the names that people call it by, separated by commas, such as notes.example.com or a router's nas.lan or nas.fritz.box. The server refuses any other, apart from an address or a local name such as localhost.
- STET_BEHIND_PROXY=https says that a proxy in front of it handles TLS. With no proxy, as on a local network, set it to `none`. Passwords and cookies then travel unencrypted.
- DATA is the folder that it saves in, which has to be on a disk that lasts. After the first start, set DATA_THERE=1, so that it won't start empty if that disk is missing. Back it up with `out/backup --from FOLDER --to NEW_FOLDER`, and never with cp.
- ADMIN_EMAIL and ADMIN_PASSWORD add the sewer. Use an address that's yours, since its mail can reset the password. If no sewer can sign in, a new address adds another. Any sewer can demote or lock out the others.
- TZ is the sewer's time zone, such as Europe/Lisbon, and says when a visit's day is over. Many containers are on UTC without it.
- SMTP is the mail relay's HOST:PORT, and SMTP_LOGIN is user:password@HOST if it needs a login. MAIL_FROM is the sender's address, and SITE_URL is where a mail's links lead.
