# Patio Care Within Reach

A watering planner for a gardener who uses a wheelchair. She lists her pots, and enters rainy days, her helper's visits and her effort limit, which she can plan up to six weeks ahead. Each day she gets a round that fits her limit, and a forecast of the week. The round has the driest pots first, and then moist ones to water early, before a rest day or a crowded one. If a pot wilts sooner than expected, one press on its screen puts it first. Her helper joins by a link, and gets the awkward pots and those that don't fit. Both tick off watering, and see each other's ticks as they're made. They also see which pots will be left dry in the next two weeks, and the best day for one more visit. NOTES.md has the rules.

The app can't know that a helper has gone, so until midnight its dates, counts and suggested visit take today's visit to be still to come. On a visit day, the warning therefore names each wilting pot on his list as still waiting, whether he has been or not. If he has gone, she can take today's visit back, and it then counts the days that those pots will be dry.

    stet run --watch    # serves it at http://127.0.0.1:8081, and prints the code to join with
    stet test           # needs Node 22.15 or later, and Chromium

Create an account, set up a patio, and add a pot. To try it as the helper, make a link in Settings and open it in another browser.

## What's proved

`stet prove` shows these for every input, taking Stet's store, sign-in and other libraries on trust. They're about what the server saves and sends, and say nothing of a call that panics. Which day it is in the patio's time zone is only tested, and so is the page.

The week ahead, the preview of the next visit and the warning all come from one forecast. Which pots it expects to be dry, wilting or watered on the days after today is only tested, and so are the figures that follow from those.

Of the plans that the server sends, whatever is saved:

- **Today's round, early pots included, never exceeds her limit, and never includes a pot that's out of reach.** That's the limit that she saved for the day, less the effort of her own ticks.
- The rounds in the week ahead and in the preview of the next visit also keep to her reach, and to what's left of each day's limit. **Each day counts the ticks that it will count when it comes,** even after a move to an earlier time zone. Watering early and the warning count those same ticks.
- The preview is of the first visit that's entered after today.
- **Each pot has the days left that its saved waterings, rain and wilting marks give it,** counted from the latest soaking. That's so in today's lists, on the pot's own screen, and in the list of pots, which has each of them once.
- In those places, a pot is wilting just when she has marked it, today or earlier, and it has had no water on that day or since. It's then dry from the first such mark, or from when it dried if that's earlier.
- **Rain makes no difference to a sheltered pot's days left,** and never makes any pot drier. In the open it counts, apart from any that the pot missed while it was sheltered. A pot that she adds as dry gets no rain that's already entered, and none from before the day that it's added. Saving the right date for that day is only tested.
- **A pot that she shelters and puts back on the same day keeps the rain of earlier days.** That day's own rain counts just if it had been entered, and counted for the pot, before she sheltered it.
- Today, each dry pot is on her round or among the helper's dry pots, and no moist pot is listed as dry. No pot is on both her round and the helper's list.
- Today's round starts with its dry pots, each once, wilting ones first and then the driest. A dry pot within reach is left off only if it doesn't fit after those that are at least as dry.
- **A wilting pot never loses its place on the round to one that isn't wilting.** But if it's too heavy for what's left of her limit, it goes to the helper, and lighter pots may still fill the round.
- **Watering early never takes a dry pot's place.** Today's round has the same dry pots, in the same order, as it would without it.
- The rest of today's round is pots at risk, as NOTES.md defines them, soonest to dry first. One is left off only if it doesn't fit after those that dry at least as soon, and then it's among the helper's early pots. A pot can be at risk because it wouldn't fit tomorrow's round, and working out that round is only tested.
- She's never sent to a pot that was soaked today, or to a moist one that a later visit comes in time for. If tomorrow is a rest day with no visit, each pot that dries then, and wasn't soaked today, is on one of today's lists.
- The helper's other early pots are just those that are out of reach or over her usual limit, aren't freshly watered, and won't last until the next visit, or for a week if there's none. The order of the helper's list is only tested.
- **The warning names every wilting pot that isn't on her round.** On a visit day, those that it names as still waiting are just the wilting ones among the helper's dry pots, in that order. That the page then leaves out "No pot will be left dry" is only tested.
- As left dry, the warning names just the pots that the forecast leaves dry in its 14 days, with each one's first such date and number of days, in order of that date. The order by name, and that none of them is in that list twice, are only tested.
- The suggested visit is on the free day that the forecast says would save the most dry days, the earliest on a tie. It's missing only if no day saves any.
- The calendar is sent the limit that's saved for today and each later day, and just the visits that are saved for those days. The day that a rest day says her round starts again is only tested.

Of every mutation, including any that's added later. These are also checked on every change:

- **Only the gardener can change her limit, her pots and their wilting marks, or her rainy days and visits.**
- Only she and her helpers can tick off watering, each under their own account. Only she can take back another's tick, or credit one to someone else, and none credits her with a pot that's out of her reach. A tick has the effort that its pot had then, and is never edited. Nobody makes over 400 on a patio for one day.
- No tick, rain or new pot's last watering is saved for a day that hasn't come.
- A pot that's moved into the open has missed the rain up to that day, and all that had been entered. If she had sheltered it that same day, that doesn't go for earlier days, or for rain that was entered before she did. Rain that a pot has missed stays missed.
- Only she can invite a helper or remove another person, and each helper who joins uses up an invitation.

Of the mutations that the app has now:

- Setting a limit, adding, editing or removing a pot, ticking, taking a tick back, and marking rain or a visit each save what was asked. Removing a pot keeps its ticks. That a fair request is accepted, and that one outside the bounds in NOTES.md is refused, is mostly only tested.
- **Setting a limit for some days changes no other day's.** A run of days is accepted just when it's hers, runs forward, and is within the 42 that start today.
- **A limit of 0 that she chooses is a rest day, whatever her usual limit becomes.** No change to her usual limit, another day's limit, rain, visits or the time zone takes it away.
- **Entering or taking back a visit changes no other day's, even a past one.** No change to her limits, rain or the time zone touches a visit.
- **Marking a pot as wilting, or taking the mark off, changes nothing but that pot's marks.** The pot is then as she said, and if it already was, nothing is saved. A new mark is for today, and one that has ended is kept, so that it can come back. She can always take a mark off, and can mark any pot of hers that hasn't had water today.
- A change of time zone never raises her limit, for now or for any day to come. It can lower only the limits of the new date and of any day that she has gone back over, and only to the limit that she had just before. A move to a later date does start a fresh round, so she may be asked for two in one day. What a move back does to the dates of wilting marks is only tested.
- A newcomer gets in just when they have the code of an open invitation, which lasts a week. Removing a helper withdraws the invitation, even if that helper has just left.

Of who sees what:

- A patio's private rows are opened only for its gardener and its helpers, apart from testing an invitation's code and the store's own rules. A helper's view of the team never has the invitation.
- Anyone else who asks about a patio, by a query that src/privacy.stet lists, is refused just as if nothing had ever been saved. A link that doesn't work tells them only that. That mutations and the other queries give nothing away is only tested.

That nobody sets someone else's name isn't proved, but is checked on every change.

## What's only tested

Everything on the page, time zones, accounts, the names in the diary, the upgrade of a patio that an earlier release saved, and the exceptions above. The tests open the page as each person and read its figures back, and try strangers, former helpers, stale screens, simultaneous ticks, lost replies and crashes.

src/season.tests plays weeks of use against a plain model. It changes pots and limits, moves pots in and out of shelter, marks pots as wilting and takes marks off, plans limits ahead, enters visits and past days, and takes back ticks and rain. After each step it compares the round, the helper's list, the list of pots, the week ahead and the next visit, and every 20 steps the warning. It also compares the forecast and the warning on hundreds of generated patios, some with ticks that are ahead of today. src/lasting.tests mixes limits, visits and changes of zone, and checks that her rest days and visits stay on the calendar.

## The code

- src/garden.stet has the records, src/state.stet the tables and their rules, and src/access.stet says who may see and do what.
- src/moisture.stet, spending.stet, round.stet, risk.stet, helper_list.stet, outlook.stet and drought.stet are the planner, which is all pure functions. The files that src/routes.stet names export what the page calls.
- src/as_saved.stet says what's saved in the terms that claims use, and src/privacy.stet has the proof about strangers. Neither runs. Commit proofs/found/ when `stet prove` changes it.
- site/ is the page, which starts in site/src/app.stet. It uses Stet's look, icons, avatars, dialogs, toasts and data table. The combobox is left out, since the one long list, time zones, is answered by the device. The days on the calendar, the week's chart and the pots are drawn by hand, since there's no part for them.
- After changing a saved type, run `stet accept`. src/old_patio.stet upgrades the patios that were saved before she could plan limits. Going back to a release that doesn't know a saved field, such as a pot's `wilting_marks` or `sheltering`, takes a backup.

## Putting it online
Stet's pages are experimental. Anyone who can reach the server can join and set up a patio, and there's no administrator.

For a hosting service, run `stet release --verify --target x86_64-linux-gnu` and then `stet deploy docker`, which adds a Dockerfile and out/backup. Ship everything in out/, and give it these settings. `stet doc DEPLOY BACKUPS` has the rest.
- HOST=0.0.0.0 serves other machines, and PORT is 8080 by default. HOSTS lists the names that people call it by, separated by commas, such as notes.example.com or a router's nas.lan or nas.fritz.box. The server refuses any other, apart from an address or a local name such as localhost.
- STET_BEHIND_PROXY=https says that a proxy in front of it handles TLS. With no proxy, as on a local network, set it to `none`. Passwords and cookies then travel unencrypted.
- DATA is the folder that it saves in, which has to be on a disk that lasts. After the first start, set DATA_THERE=1, so that it won't start empty if that disk is missing. Back it up with `out/backup --from FOLDER --to NEW_FOLDER`, and never with cp.
- SMTP is the mail relay's HOST:PORT, and SMTP_LOGIN is user:password@HOST if it needs a login. MAIL_FROM is the sender's address, and SITE_URL is where a mail's links lead. The server starts without these, but nobody can join until they're set. On your own machine, SMTP=log prints each mail instead.
