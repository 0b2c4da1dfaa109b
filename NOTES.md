# Notes

## Rules that must always hold

Who may see and do what:

- Anyone may join, and set up one patio. They're its **gardener**. Nobody is in charge of the whole site.
- Only the gardener decides her limit and what she can reach. Only she changes her pots, their wilting marks, her rainy days and visits, and invites or removes helpers.
- A **helper** joins only by her invitation. They see the whole of that patio, record their own watering, take back their own ticks, and may leave. They can change nothing else.
- Nobody else sees anything of a patio, and that includes a helper who has left or been removed. Someone who holds an invitation sees the gardener's name.
- Nobody ticks off watering under someone else's account. Only whoever made a tick, or the gardener, can take it back.

The plan:

- No round, today's or forecast, early pots included, exceeds what's left of that day's limit. What she has already watered that day counts against it, so her own watering never makes room for another pot.
- Her round never includes a pot that's out of reach.
- Her round starts with dry pots, driest first. A dry pot within reach is left off only if it doesn't fit after those that are at least as dry, so watering early never changes which dry pots she has, or their order.
- No dry pot is forgotten: it's on her round or on the helper's list. No pot, dry or moist, is on both.

What she has entered:

- Setting a limit for some days changes no other day's.
- **Rest days.** A limit of 0 that she chooses, on the calendar or for today, stays until she sets another for that day, whatever becomes of her usual limit or her time zone.
- **Shelter.** Rain never counts for a sheltered pot. Once the pot is back in the open, rain counts from the next day, and what it has missed stays missed. The one exception is a pot that she shelters and puts back on the same day, or on an earlier date after a change of zone. Rain for the days before it's put back then counts as if she hadn't sheltered it, whenever that's entered. Rain that may have fallen meanwhile counts only if it had been entered, and counted for the pot, before she sheltered it. A pot that was added as sheltered gets no such exception.
- **A change of time zone** never raises her limit, for now or for any day to come, and never loses a visit. Her chosen limits, ticks, rain and visits keep their dates, and so does the day that a pot was added.
- A wilting mark changes no pot's details, and no other pot's moisture.
- Nothing is recorded as watered or rained on for a day that hasn't come.

## Other rules that a user would notice

Pots and ticks:

- A pot that's watered on Monday and stays moist for 3 days is dry on Thursday. A rainy day counts as a full watering.
- A pot that's added with no last watering is dry from that day. Rain on earlier days never counts for it, and that day's counts only if it's entered afterward. A tick counts even for a day before the pot was added.
- A last watering that's given with a new pot has to be within a year, costs no effort even if it was today, and isn't in the diary. To correct it, she removes the pot and adds it again.
- A pot's effort is 1 to 5 points, and it stays moist for 1 to 60 days. A limit is 0 to 99 points. A patio has up to 200 pots, and each person can make up to 400 ticks there for one day.
- No two pots on a patio have the same name, ignoring case and spacing.
- A tick keeps the effort that the pot had then, even if the pot is later changed or removed.
- If two people tick the same pot on one day, both ticks are kept, so her effort still counts.
- She can record that someone else watered a pot, which costs her no effort. That's the only way that she can tick one that's out of reach.
- Watering and rain can be entered or taken back for the last 14 days, including today. Older ticks are kept, but not shown. Visits and limits can be entered for the 42 days that start today.

Wilting pots:

- One press of "It's wilting", on a pot's screen, marks it as wilting today. It counts as dry from that day, or from when it dried if that's earlier, in every forecast too.
- She and her helpers see "Wilting" on its screen, in the list of pots and in today's lists. So they do in the preview of the next visit, if it will still be waiting then.
- A mark lasts until the pot is watered or rained on, on the day of the mark or later.
- A mark comes back if what ended it no longer counts, because the tick or rain is taken back or the pot is sheltered. The pot is then dry from that mark, even if she has made another since.
- "Not wilting" takes off each mark that still lasts, as if it had never been made. It changes nothing for a pot that isn't wilting.
- Marking a pot that's already wilting changes nothing. Marking one that was watered or rained on today is refused, with the reason. Rain that didn't reach the pot doesn't stop her.

Her limit:

- She has a usual limit, and can choose another for one day or a run of days. A run that's backward or partly outside the 42 days is refused whole.
- Choosing her usual limit for a day takes that day's choice back, unless it's a rest day, and the calendar's hint says which applies. Changing the usual one leaves her choices alone, even those that are higher.
- When its day comes, a planned limit is today's limit. The buttons change only that day, and her presses take effect in the order that she made them.
- She may water more than her limit. The app records what she says she did, and then asks for nothing more that day.

The round and the helper's list:

- A wilting pot is drier than any that isn't, on her round and on the helper's list. Otherwise the driest pot is the one that has been dry for the most days. Of two that dry on the same day, the one that holds its water for less time comes first.
- If the next driest pot doesn't fit, even a wilting one, it goes to the helper's list, and lighter ones may still fill the round.
- When someone else waters a pot on her round, another may move from the helper's list to take its place.
- A pot that takes more effort than her usual limit is saved for the helper, as one that's out of reach is, unless it's dry and that day's limit is high enough for it.
- The helper waters such a pot early if it's moist, wasn't watered or rained on today, and would dry out before the visit after this one. If no later visit is entered, the app assumes one in a week.
- A day is *off* for a pot if what her ticks leave of that day's limit is below the pot's effort. Take a moist pot that's within her reach and her usual limit, and wasn't watered or rained on today. It's *at risk* if no visit is entered from tomorrow through the day it dries, and any of these is true:
  - It dries tomorrow, and wouldn't fit among the dry pots of tomorrow's round, supposing that only today's dry pots are watered, as planned. The helper's dry pots count as watered only if there's a visit today.
  - Every day from tomorrow through the day it dries is off.
  - It dries within three days, on an off day, and if watered today it would dry on a day that isn't off.
- What the dry pots leave of her limit goes to pots at risk, soonest to dry first. Ties go as for dry pots, and lighter ones may fill in. They follow the dry ones, marked "Water early".
- A pot at risk that doesn't fit joins the helper's early pots, which are all in that same order. Every forecast includes all this early watering.
- The panel "For the helper" says "No pot is kept waiting" only when it has no pots, dry or early.

The warning:

- She and her helpers see which pots will end a day dry, in the 14 days that start today, if the plan is followed, visits happen only as entered, and it doesn't rain. Each has its first such date and its number of such days. They're ordered by that date and then by name, ignoring case.
- On a visit day, it first names each wilting pot on the helper's list, in that list's order, as "wilting, and still waiting for today's visit". Such a pot is named again if it will also be left dry later. Only when no pot is named does it say "No pot will be left dry", with a green tick.
- With the warning goes the best day for one more visit: of the 13 after today that have none, the one that would cut the total of those dry days most, the earliest on a tie. It shows how many that saves, and nothing is suggested if no day saves any. She alone can enter it, with one press.

Time zones:

- Days follow the patio's time zone, which comes from the gardener's device, wherever a helper is.
- If a change of zone changes the date, the new date's limit is cut to the one that she had just before, if that was lower. After a move back by two days, so is the day between. A cut isn't undone by changing the zone back. A day that's cut to her usual limit follows the usual one from then on, unless she had chosen to rest.
- A move that puts the date forward starts a fresh round, as midnight would.
- After a move back, a tick of hers that's ahead counts against the limit of each day from today through its own, in every forecast and in watering early too. Rain that's ahead counts only once its date comes.
- Today's rain can then miss a pot that was added as dry just before the move back. Forecasts take that pot to be dry from the new date, so they say "Dry for 1 day by then" of a day that then shows "Dry today".
- A wilting mark that a move puts ahead of today takes the new date, so that the next watering ends it. If the pot was already watered or rained on for that date or a later one, the mark keeps its own date, even if that's then taken back. It counts only once its date comes, in forecasts too.

People and screens:

- An invitation is a link that works once, for a week. A patio has one at a time. The gardener can withdraw it, and removing a helper does too, so that they have no spare to get back in with.
- Two people on a patio may have the same name, and there's no limit on how many people join the site.
- On a phone of 375 by 667, the button of the first pot on her round shows whole, without scrolling.
