# Reviews

## 2027-01-09, at 71f9373
**No bug was found.**

### What was tried
- **The rules together.** The built server got 30 random histories of 500 moves each: ticks, logs, take-backs, step changes, fittings, removals, visits, hours and entered times, with kills and changes of time zone between. Each refusal, each day's time, the Plan and the Schedule's sewing and fittings matched a separate model of NOTES.md.
- **Strangers.** Someone signed out, another wearer and the garment's own wearer each tried 15 exports and 9 pages. Nobody saw or changed what wasn't theirs. An open tab was cleared when its sewer was demoted or its wearer locked out.
- **Repeats and races.** 20 logs at once, 20 take-backs at once, a log sent again after a kill, double clicks, lost and late replies, reloads, and changes made elsewhere while a form was open. Nothing counted twice.
- **Edges.** Odd amounts such as "1.0" and "1:30", markup and control characters in titles and notes, dates in the years 1 and 9999, visits 366 and 367 days ahead, a tab left overnight, a clock set back, and long titles on a phone.
- **Size.** With about 500 garments, 300 of them of 60 steps, the Plan, the Schedule and the lists each opened in Chromium in under a second.

### For the owner to decide
These follow README.md and NOTES.md, but could hurt. In each, today is Monday, March 1, and she sews for 1 hour on each weekday.

1. **A garment can lose its only fitting to one that could have waited.** Maya comes on March 3 and 10, and Leo only on March 3. Her dress is needed by March 19 and his shirt by March 20, and each is Cut 120, a fitting and Hem 30. The dress takes March 3, and the shirt "needs another visit". Had the shirt gone first, they'd be finished on March 5 and 11, both in time. The shirt is marked, but nothing says that another order would work. Should the Schedule look for one?
2. **Unticking an old step by mistake costs today's time.** She ticks Toile 90 on Monday. On Tuesday she unticks it and at once ticks it again. Tuesday then has 0 of its 60 minutes left, though she has sewn nothing, and the Monday tick can't be had back. Should unticking an earlier day's step ask first?
3. **Correcting a fitting can add its alterations twice.** Its day or note can only be corrected by undoing it and recording it again. If she enters the same 30 minutes of alterations and "It needs trying on again" both times, the garment has two of each, and waits for a fitting too many. Should the form say that they're already there?
4. **Removing a step that was logged on by mistake keeps the time spent.** She enters 2 hours on the Plan, logs 60 on the wrong step, and removes that step. The Plan has 1 hour left, and the log can't be taken back. She was only asked "Remove “Toile”?". This is the open question in NOTES.md. If the rule stays, should the question say so?
5. **A step that waits for a fitting can be logged almost to its end.** Logging 119 on Body 120 is taken before its fitting is recorded. Only the last minute is refused. Should any log wait for the fitting, as a tick does?
6. **The Plan has no Log button for a garment that's out of reach or stuck.** With 1 hour entered, a dress with Cut 120 shows no steps there, so that hour has to be logged on its own page or the Schedule. The ticket says "any unticked sewing step". Should the Plan list those steps too?

## 2027-01-09, a second review, at 43a2af6
**No bug was found.** This one looked where the first didn't, mostly with the built server and Chromium.

### What was tried
- **Accounts.** Two sewers demoted each other at once, 40 times, and one was always left. Also tried: 16 odd addresses, links that were replaced or expired, a reset link used after a lock-out, and other sessions after a new password.
- **Mail.** A relay that was slow, down or refused an address held up nobody else's invitation. One that was waiting at a restart arrived and worked, and one that had been withdrawn wasn't sent.
- **Upgrading.** Data saved by the first release (61b9bda) kept its garments, visits, people, time left, sessions and unused invitation. A tab from before couldn't remove a step whose logs it didn't show. Going back to that release was refused, and lost nothing.
- **Damage and settings.** Each file of the store was cut short, altered, emptied and deleted. The server either had everything or refused to start. It also refused a folder that was in use, a missing folder with DATA_THERE, and a misspelled TZ, and worked through a link.
- **The page.** Double clicks on rows that slide up removed only one. Three drags on a slow network were saved as shown. Typing never came back in another garment's form, and after signing out, neither Back nor a wearer's sign-in showed her notes. Six browser languages and time zones moved no date, and "1,5" and "1.000" hours weren't saved.
- **Size.** A garment with 5,700 logs could be removed, and so could one with 60 fittings and every note full.

Not tried: `out/backup`, the Dockerfile, and running behind a proxy.

### For the owner to decide
1. **"Needs another visit, from…" can name a day after the garment is needed, when an earlier visit would finish it in time.** Today is January 9, and she sews for 1 hour every day. Maya has no visit, and her dress (Cut 120, a fitting, Hem 30) is needed by January 16. Leo's quilt (Sew 600) is needed by March 10. The Schedule sews the quilt first, and says that the dress "Needs another visit, from Thu, Jan 21". But if Maya adds January 11, the dress finishes on January 12 and the quilt on January 21, both in time. So a sewer who trusts that date asks Maya to come too late. NOTES.md calls it "the first day that it can be tried on", but it's the day after the sewing ends if nobody adds a visit. It isn't listed as a bug, since case 4 of the Schedule's ticket (f9ef2d1) asks for that: it says March 10, where a visit on March 9 would work. Should it be the first day that a new visit could be booked for?
2. **A click beside the "Record a fitting" dialog throws away what she has typed.** She types how it fitted, and clicks outside the dialog. It closes without asking, and is empty when she opens it again. After a reload, the page does quote her text back. Should the dialog stay open once it has typing?
3. **She isn't told that an invitation failed or expired.** If the relay refuses the address, only the server's log says so, and the list of people says "Invited". It says the same after 8 days, when the link no longer works. Should it tell those apart?
4. **A new ADMIN_EMAIL adds a sewer even while another can sign in.** README.md only says that it does so "if no sewer can sign in". With Rosa active, a restart with ADMIN_EMAIL=new@example.com gave two sewers. So correcting a mistyped address there leaves the mistyped one a sewer, whose mail can reset its password, until she locks it out. Should README.md say so?
