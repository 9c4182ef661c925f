# Notes

## Open questions about the spec
- **Should her time run down as the days pass?** Only ticks use it up. If she enters 40 hours on Monday and sews nothing, Saturday's plan still offers 40, until she enters it afresh. We could ask her again each day.
- **May she get past a fitting without recording it?** She can remove an unrecorded one, move it later or change it to sewing, which frees the steps after it. Only removing asks first. We could ask for all three, or refuse them.
- **Should correcting a tick give time back?** Unticking a step or lowering its minutes does, since we take her word that the time wasn't spent. So if she unticks a seam in order to sew it again, she has to enter her time afresh.
- **What if the wrong person accepts an invitation, or a wearer loses their address?** She can lock the account out, but can't invite that person at another address, or move a garment to someone else. She has to add them and their garments again. Two people may also have the same name, and her lists don't tell them apart.
- **Should someone who is locked out still be planned for?** Their visits stay in the plan until the sewer calls them off. We could call them off at once.
- **What is "remaining work"?** We take it to be the unticked sewing before a garment's next fitting, and not all that's left of the garment. The fitting's own minutes are spent during the visit, so they don't come out of the sewing time.
- **What if several people come on one day?** We plan for the day, so their garments share the same sewing time.
- **May a fitting be recorded early?** The spec only holds back the steps after one. We also refuse to record a fitting until the steps before it are ticked.
- **How many sewers are there?** A server holds one work list. The sewer can make someone else a sewer, and they then share all of it.

## Rules that must always hold
1. No step after a fitting is ticked until that fitting is recorded, however the steps are ticked, unticked, added or moved.
2. No fitting is recorded while a step before it is unticked.
3. The suggested work never takes more minutes than the sewer has left. Removing a step or a garment never gives back time that was spent on it.
4. A garment is only suggested for a fitting if its wearer comes that day. The shortest goes first, and none is left out that would still fit.
5. A wearer sees only their own garments and visits, and never the sewer's notes.
6. A wearer can add, change and cancel only their own visits.
7. Only the sewer can change garments, people or her sewing time.
8. Every garment and every visit belongs to someone on the list of people.

| Who | Sees | Can change |
|-|-|-|
| The sewer | Everything | Garments, steps, fittings, people, her sewing time, and anyone's visits, since some will phone |
| A wearer | Their own garments, with the steps and what was said at each fitting, and their own visits | Their own visits and password |
| Anyone else | The sign-in form | Nothing |

## Other rules
- Nobody joins by themselves. The sewer adds people, and invites those who have an email address. A child can be on the list without one.
- Someone can only be removed if they have no account and no garments. Someone with an account is locked out instead.
- The sewing steps between two fittings can be ticked in any order.
- A garment isn't removed if its details, steps or notes have changed since she saw them. She's told, and can press again.
- A fitting can be recorded without a visit, since people drop in, for today or any day in the past year. Recording one can add alterations and a second fitting straight after it, and those stay if it's undone. If they would take the garment past 60 steps, nothing is recorded.
- Ticks and fittings are undone from the last one back. A garment has up to 60 steps, each of 1 to 1,440 minutes.
- A visit is for a whole day, from today to a year ahead. Each person has at most one on a day.
- Sewing time counts down. Each sewing step that's ticked after the time was entered comes off it, and unticking the step gives that back. Removing a ticked step or its garment doesn't, so untick a mistake before removing it. A ticked step counts for the minutes that it has now, so changing them changes the time left. A step that's unticked and ticked again counts as newly sewn. Entering the time again starts afresh.
- Each visit day has its own time, and a tick comes off every day whose time was entered before it, whoever the garment is for. The time stays with its day if a visit is moved.
- Of two garments with the same work left, the one that was added first goes first.
- A garment's "needed by" date doesn't change the plan. The plan only warns if it falls before the visit, or before the wearer's next one for a garment that's stuck or won't be ready in time.
- Any time to spare goes to finishing garments that need no more fittings, again shortest first.
