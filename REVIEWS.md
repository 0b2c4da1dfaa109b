# Reviews

## 2027-01-09, at e441cc0

One bug was found, and it takes a change of time zone. The dates below are a scene's: it starts on Monday 1 March 2027 at 09:00 UTC, when it's still Sunday in Honolulu.

### What was tried

- **The built server, against a model written afresh from NOTES.md.** They agreed through 2,500 random changes on one day: pots, ticks, rain, visits, limits and wilting marks. Both lists, the week, the next visit and the warning were compared after each, and the suggested visit after every fifth.
- **Callers and input.** A helper and a stranger making her changes, another patio's pot, eight callers at once, odd names, the years 0 and 9999, and Chromium's 418 time zones. With 200 pots, the longest text and 2,600 ticks, no query took over 50 ms, and the answers were the same after `kill -9`.
- **The page, in scenes.** Double clicks, lost replies, being offline, a tab left open or hidden over midnight, two edits of one pot, bad numbers, Cancel, and Undo in a sorted diary. Pictures of it on a desktop, on a phone and in print.
- **Not tried:** joining and resetting a password beyond the normal path, a damaged data folder, and data from an earlier release.

### Bug: after a move to an earlier date, the forecasts plan a second round for a day whose limit she has spent

**Input.** Her patio is on UTC, with a usual limit of 4. She adds Sage and Mint as dry, each 4 points and moist for 30 days. On Monday she ticks Sage. She then changes the zone to Pacific/Honolulu, where it's Sunday. Try it with no visit, and with one entered for Monday.

**The right answer.** The tick keeps its date, so Monday's 4 points are spent and Mint can't be on Monday's round. NOTES.md says that her round never exceeds the day's limit, and that what she has already watered that day counts against it. README.md said that this was proved of the week ahead and the next visit too. So with no visit, Mint is left dry on Sunday and Monday. With the visit, it's the helper's on Monday.

**What it did.** The forecasts put Mint on her Monday round, which makes 8 points against a limit of 4.

- With no visit, the warning says "From Sunday, Feb 28 · 1 day in all", and the week shows nothing left dry on Monday.
- With the visit, the preview says "Nothing should need a helper", so he might stay away. `plans.ahead` sends that day with `spent` 0 and Mint on her round.

An hour later it's Monday, and nothing else has changed. Her round is rightly empty, and Mint is on the helper's list. So only the forecasts are wrong, until that date comes.

### For the owner to decide

Each of these was seen. NOTES.md allows them or is silent, but they could hurt a user.

1. **A wilting pot can be left off her round while others are on it.** With a limit of 4, she marks Lemon (5 points), and her round is just Mint (2 points, not wilting). If she marks a pot once her limit is spent, the screen says "That's the round done. Time to enjoy the patio." Either way the pot goes to the helper's list, even with no helper or visit. The ticket says that it "goes to the top of her round".
2. **Switching "Sheltered" on by mistake can't be undone.** She marks Fern as wilting on Monday, and it rains on Monday and Friday. On Friday she saves it as sheltered, and then as in the open again. Both rains are lost to it for good, and it's "Wilting" and dry for 4 days, on a day when it was rained on. This goes further than the first open question in NOTES.md.
3. **A wrong "Last watered" can't be corrected.** She adds Agave (30 days) as watered today, when it was 10 days ago. The edit form has no such field, there's no tick to undo, and recording the true day changes nothing. It's 10 days late, unless she removes it and adds it again.
4. **A pot that's added as dry is watered by rain that fell before.** She adds Basil as needing water now, and then enters that morning's rain. Basil is moist for 3 days. If she enters the rain first, Basil stays dry, even if she takes that rain back and enters a later shower.
5. **A mark that a move leaves ahead outlasts the next watering.** She marks Fern and ticks it on Monday, moves to Honolulu, and takes the tick back. Fern isn't wilting, though the ticket says that this brings a mark back. She waters it, and at midnight it's wilting. This follows from the second open question in NOTES.md.
6. **A move to a later date gives her a second round at once.** She spends her 4 points in Honolulu, changes to UTC, and is asked for 4 more in the same minute.

## 2027-01-09, second review, at d8ab1fc

This one looked where the first didn't. It found one small bug, which also takes a change of time zone. The code hasn't changed since the first, so that bug and its six cases still stand.

### What was tried

- **Following the plan for 14 days, on 300 generated patios.** Each had planned limits, visits and some wilting marks, and she and her helper ticked in a random order. The warning, the week's efforts and the preview of the next visit came true every time.
- **The built server in Chromium, by mouse, touch and keyboard.** Double presses 60 to 450 ms apart and a held Enter never ticked the next pot. Presses on her limit kept their order on a slow connection, even when she left the screen and came back. Also half-typed dates, nine tabs, devices in other zones and languages, plain HTTP under a local name, and a diary of 2,731 ticks.
- **Accounts.** Joining from an invitation with a wrong code and a reload, a taken address, odd addresses and passwords, and a helper who's removed with his screen open. Reset links that were used, altered or older than a change of password, and a session that ends with the page open.
- **Data from earlier releases.** Folders that a0531ef, da829cd and beb6e67 had saved kept their pots, ticks, calendar, helpers and sessions. Those releases then refused to start on them, as README.md warns.
- **A damaged data folder.** Each file was cut short, changed, emptied and removed, with DATA_THERE set. The server either still had every pot or refused to start. It also refused a missing folder, and one that another server was using.
- **Not tried:** a real mail relay or proxy, and `stet deploy docker` with its backup and restore, since this toolchain lacks the tool for it.

### Bug: a move to an earlier date can lose today's visit

**Input.** Her patio is on UTC, and her only pot is Basket, which is dry, out of reach and moist for 30 days. She enters a visit for Monday 1 March. At 02:00 UTC on Tuesday, which is 21:00 on Monday in New York, she enters another for 21 March. She then changes the zone to America/New_York.

**The right answer.** It's Monday again, and there's a visit today, so no pot will be left dry. NOTES.md says that visits keep their dates through a change of zone, and she never took this one back. That's what the app shows if she doesn't enter the second visit.

**What it did.** Monday's visit is gone from the calendar, with no word of it. The panel says "The next visit is on Sunday, Mar 21", and the warning has Basket dry "From Monday, Mar 1 · 14 days in all", and suggests a visit on Tuesday. She can enter the visit again, if she notices. The same happened through the page in Chromium, in a move from London to Honolulu.

### For the owner to decide

Each of these was seen. NOTES.md allows them or is unclear, but they could hurt a user. The first matters most.

1. **A pot that wilts after the helper has gone gets no warning that day.** There's a visit today, and he has ticked off his whole list. She then marks Basket, which is out of reach, as wilting. It's on his list, but the warning says "No pot will be left dry" and suggests no visit, since today's counts as still to come until midnight. Without today's visit, it says that Basket is dry for 14 days, and that one tomorrow would save 13.
2. **Rest days that she plans while her usual limit is 0 aren't kept.** She sets 0 for three days next week, and is told "Your limit is saved". She later raises her usual limit to 8, and is given a round on each of them. This follows from "Choosing her usual limit for a day takes that day's choice back".
3. **A helper who waters a pot on her round doesn't shorten it.** With a limit of 4, and Sage and Mint dry at 4 points each, her round is Sage and his list is Mint. He ticks Sage, and Mint moves from his list to her round. That's within her limit, but "ticking off a pot never makes room for another", in NOTES.md, holds only of her own watering.
4. **After a move to an earlier date, today's rain misses a pot that was just added as dry.** She adds Basil at 02:00 UTC on Tuesday, changes to New York, where it's Monday, and enters rain for today. Basil is still "Dry today". A wilting mark takes the new date in such a move, but the day that a pot was added doesn't.
