# Notes

## Open questions

The brief leaves these open. Each has the answer that the app gives today.

- **What is "driest"?** The pot that has been dry for the most days. Of two that dried on the same day, the one that holds its water for less time comes first.
- **What does the helper water "early"?** A pot that's still moist, that the gardener can't water herself, and that would dry out before the visit after this one. If no later visit is entered, the app assumes one in a week.
- **May she water more than her limit?** Yes. The app never asks her to, but it records what she says she did, and then asks for nothing more that day.
- **Does forecast rain count?** No. Rain can be entered only for today or earlier, so no pot goes dry waiting for rain that never came.
- **Does a change of time zone start a new day?** If it moves the date forward, yes. What she has watered stays on the old date, so she gets a fresh round, of at most her usual limit, as she would at midnight. That can be minutes after she finished the last. The alternative is to carry her effort over, which could leave a whole day with no round.
- **Should rain count at once after a move to an earlier time zone?** It doesn't. Rain that's then dated tomorrow waits for its date, so she may be sent to pots that are wet. The alternative is to count it straight away, as ticks are.
- **Should lowering her usual limit lower one that she chose for today?** It doesn't. If she chose 7 for today and then saves a usual limit of 2, today's round may still take 7. The alternative is to use the lower.
- **Does a new pot that was "last watered" today cost her effort?** No, since the form doesn't ask who watered it. So she may water it and still get a full round. The alternative is to ask, and save a tick.
- **What does a blank "last watered" mean?** That the pot needs water now, as the form says, so rain on earlier days doesn't count for it. If it meant "I don't know", that rain would count, and could hide a dry pot.
- **May two people on a patio have the same name?** Yes. A helper who has her name, or is called "Someone else", looks like them in the diary, though their ticks cost her nothing. The alternative is to label each tick with its maker's role.
- **Should old ticks be deleted, or joining be limited?** Neither is. Ticks stay in the server's memory for good, though only 14 days of them are shown, and anyone may make more accounts. If the memory fills, nobody can add anything.

## Rules that must always hold

Who may see and do what:

- Anyone may join, and set up one patio. They're its **gardener**. Nobody is in charge of the whole site.
- Only the gardener decides her limit and what she can reach. Only she changes her pots, rainy days and visits, and invites or removes helpers.
- A **helper** sees the whole of a patio that they help with, records their own watering, takes back their own ticks, and may leave. They can change nothing else.
- Nobody becomes a helper without the gardener's invitation.
- Nobody else sees anything of a patio, and that includes a helper who has left or been removed. Someone who holds an invitation sees the gardener's name.
- Nobody ticks off watering under someone else's account. Only whoever made a tick, or the gardener, can take it back.

The plan:

- Her round never exceeds her effort limit. What she has already watered that day counts against it, so ticking off a pot never makes room for another.
- A change of time zone never raises her limit, for now or for any day to come.
- Her round never includes a pot that's out of reach.
- Her round has only pots that are dry, driest first. A dry pot within reach is left off only if it doesn't fit after those that are at least as dry.
- Rain never counts for a sheltered pot, nor for a day when the pot was still under shelter.
- No dry pot is forgotten: it's on her round or on the helper's list, and never on both.
- Nothing is recorded as watered or rained on for a day that hasn't come.

## Other rules that a user would notice

- A pot that's watered on Monday and stays moist for 3 days is dry on Thursday. A rainy day counts as a full watering.
- Marking a pot as sheltered discounts all earlier rain. Once it's back in the open, rain counts from the next day.
- A pot that's added with no last watering is dry from that day. Rain on earlier days never counts for it, and that day's counts only if it's entered afterward. A tick counts even for a day before the pot was added. A last watering that's given with a new pot has to be within a year, costs no effort, and isn't in the diary.
- A pot's effort is 1 to 5 points, and it stays moist for 1 to 60 days. A limit is 0 to 99 points, and 0 is a rest day. A patio has up to 200 pots, and each person can make up to 400 ticks there for one day.
- No two pots on a patio have the same name, ignoring case and spacing.
- She has a usual limit, and can choose another for today alone. Changing the usual one leaves today's choice as it is. Choosing the usual one for today takes that choice back. Her presses on today's limit take effect in the order that she made them.
- If the next driest pot doesn't fit, lighter ones may still fill the round.
- A pot that takes more effort than her usual limit is saved for the helper, as one that's out of reach is, unless she raises today's limit enough for it.
- A tick keeps the effort that the pot had then, even if the pot is later changed or removed.
- If two people tick the same pot on one day, both ticks are kept, so her effort still counts.
- She can record that someone else watered a pot, which costs her no effort. That's the only way that she can tick one that's out of reach.
- Watering and rain can be entered or taken back for the last 14 days, including today. Visits can be entered for the next 42.
- Days follow the patio's time zone, which comes from the gardener's device, wherever a helper is.
- If a change of zone changes the date, a limit that she chose keeps its date. One that she lowered holds on the new date too. Choosing again replaces it on both.
- Ticks, rain and visits keep their dates as well. Ticks that are then a day ahead count against today's limit too, and rain that's a day ahead counts only once its date comes. Rain that a pot has missed stays missed.
- An invitation is a link that works once, for a week. A patio has one at a time. The gardener can withdraw it, and removing a helper does too, so that they have no spare to get back in with.
