# Reviews

## 2027-01-09, at 71f9373
**No bug was found.**

### What was tried
- **The rules together.** The built server got 30 random histories of 500 moves each: ticks, logs, take-backs, step changes, fittings, removals, visits, hours and entered times, with kills and changes of time zone between. Each refusal, each day's time, the Plan and the Schedule's sewing and fittings matched a separate model of NOTES.md.
- **Strangers.** Someone signed out, another wearer and the garment's own wearer each tried 15 exports and 9 pages. Nobody saw or changed what wasn't theirs. An open tab was cleared when its sewer was demoted or its wearer locked out.
- **Repeats and races.** 20 logs at once, 20 take-backs at once, a log sent again after a kill, double clicks, lost and late replies, reloads, and changes made elsewhere while a form was open. Nothing counted twice.
- **Edges.** Odd amounts such as "1.0" and "1:30", markup and control characters in titles and notes, dates in the years 1 and 9999, visits 366 and 367 days ahead, a tab left overnight, a clock set back, and long titles on a phone.
- **Size.** With about 500 garments, 300 of them of 60 steps, the Plan, the Schedule and the lists each opened in Chromium in under a second.

### For the owner to decide
These follow README.md and NOTES.md, but could hurt. In each, today is Monday, March 1, and she sews for 1 hour on each weekday.

1. **A garment can lose its only fitting to one that could have waited.** Maya comes on March 3 and 10, and Leo only on March 3. Her dress is needed by March 19 and his shirt by March 20, and each is Cut 120, a fitting and Hem 30. The dress takes March 3, and the shirt "needs another visit". Had the shirt gone first, they'd be finished on March 5 and 11, both in time. The shirt is marked, but nothing says that another order would work. Should the Schedule look for one?
2. **Unticking an old step by mistake costs today's time.** She ticks Toile 90 on Monday. On Tuesday she unticks it and at once ticks it again. Tuesday then has 0 of its 60 minutes left, though she has sewn nothing, and the Monday tick can't be had back. Should unticking an earlier day's step ask first?
3. **Correcting a fitting can add its alterations twice.** Its day or note can only be corrected by undoing it and recording it again. If she enters the same 30 minutes of alterations and "It needs trying on again" both times, the garment has two of each, and waits for a fitting too many. Should the form say that they're already there?
4. **Removing a step that was logged on by mistake keeps the time spent.** She enters 2 hours on the Plan, logs 60 on the wrong step, and removes that step. The Plan has 1 hour left, and the log can't be taken back. She was only asked "Remove “Toile”?". This is the open question in NOTES.md. If the rule stays, should the question say so?
5. **A step that waits for a fitting can be logged almost to its end.** Logging 119 on Body 120 is taken before its fitting is recorded. Only the last minute is refused. Should any log wait for the fitting, as a tick does?
6. **The Plan has no Log button for a garment that's out of reach or stuck.** With 1 hour entered, a dress with Cut 120 shows no steps there, so that hour has to be logged on its own page or the Schedule. The ticket says "any unticked sewing step". Should the Plan list those steps too?
