# Reviews

## 2027-01-09, at e441cc0

One bug was found, and it takes a change of time zone. The dates below are a scene's: it starts on Monday 1 March 2027 at 09:00 UTC, when it's still Sunday in Honolulu.

### What was tried

- **The built server, against a model written afresh from NOTES.md.** They agreed through 2,500 random changes on one day: pots, ticks, rain, visits, limits and wilting marks. Both lists, the week, the next visit and the warning were compared after each, and the suggested visit after every fifth.
- **Callers and input.** A helper and a stranger making her changes, another patio's pot, eight callers at once, odd names, the years 0 and 9999, and Chromium's 418 time zones. With 200 pots, the longest text and 2,600 ticks, no query took over 50 ms, and the answers were the same after `kill -9`.
- **The page, in scenes.** Double clicks, lost replies, being offline, a tab left open or hidden over midnight, two edits of one pot, bad numbers, Cancel, and Undo in a sorted diary. Pictures of it on a desktop, on a phone and in print.
- **Not tried:** joining and resetting a password beyond the normal path, a damaged data folder, and data from an earlier release.

### Bug: after a move to an earlier date, the forecasts plan a second round for a day whose limit she has spent

**Input.** Her patio is on UTC, with a usual limit of 4. She adds Sage and Mint as dry, each 4 points and moist for 30 days. On Monday she ticks Sage. She then changes the zone to Pacific/Honolulu, where it's Sunday. Try it with no visit, and with one entered for Monday.

**The right answer.** The tick keeps its date, so Monday's 4 points are spent and Mint can't be on Monday's round. NOTES.md says that her round never exceeds the day's limit, and that what she has already watered that day counts against it. README.md said that this was proved of the week ahead and the next visit too. So with no visit, Mint is left dry on Sunday and Monday. With the visit, it's the helper's on Monday.

**What it did.** The forecasts put Mint on her Monday round, which makes 8 points against a limit of 4.

- With no visit, the warning says "From Sunday, Feb 28 · 1 day in all", and the week shows nothing left dry on Monday.
- With the visit, the preview says "Nothing should need a helper", so he might stay away. `plans.ahead` sends that day with `spent` 0 and Mint on her round.

An hour later it's Monday, and nothing else has changed. Her round is rightly empty, and Mint is on the helper's list. So only the forecasts are wrong, until that date comes.

### For the owner to decide

Each of these was seen. NOTES.md allows them or is silent, but they could hurt a user.

1. **A wilting pot can be left off her round while others are on it.** With a limit of 4, she marks Lemon (5 points), and her round is just Mint (2 points, not wilting). If she marks a pot once her limit is spent, the screen says "That's the round done. Time to enjoy the patio." Either way the pot goes to the helper's list, even with no helper or visit. The ticket says that it "goes to the top of her round".
2. **Switching "Sheltered" on by mistake can't be undone.** She marks Fern as wilting on Monday, and it rains on Monday and Friday. On Friday she saves it as sheltered, and then as in the open again. Both rains are lost to it for good, and it's "Wilting" and dry for 4 days, on a day when it was rained on. This goes further than the first open question in NOTES.md.
3. **A wrong "Last watered" can't be corrected.** She adds Agave (30 days) as watered today, when it was 10 days ago. The edit form has no such field, there's no tick to undo, and recording the true day changes nothing. It's 10 days late, unless she removes it and adds it again.
4. **A pot that's added as dry is watered by rain that fell before.** She adds Basil as needing water now, and then enters that morning's rain. Basil is moist for 3 days. If she enters the rain first, Basil stays dry, even if she takes that rain back and enters a later shower.
5. **A mark that a move leaves ahead outlasts the next watering.** She marks Fern and ticks it on Monday, moves to Honolulu, and takes the tick back. Fern isn't wilting, though the ticket says that this brings a mark back. She waters it, and at midnight it's wilting. This follows from the second open question in NOTES.md.
6. **A move to a later date gives her a second round at once.** She spends her 4 points in Honolulu, changes to UTC, and is asked for 4 more in the same minute.
