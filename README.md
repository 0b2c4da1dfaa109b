# Patio Care Within Reach

A watering planner for a gardener who uses a wheelchair. She lists her pots, and enters rainy days, her effort limit and her helper's visits. Each day she gets a round that fits her limit, driest pots first, and a forecast of the week. Her helper joins by a link, and gets the awkward pots, including those to water early. Both tick off watering, and see each other's ticks as they're made. NOTES.md has the rules.

    stet run --watch    # serves it at http://127.0.0.1:8081, and prints the code to join with
    stet test           # needs Node 22.15 or later, and Chromium

Create an account, set up a patio, and add a pot. To try it as the helper, make a link in Settings and open it in another browser.

## What's proved

`stet prove` shows these for every input, taking Stet's store and other libraries on trust.

- **Her round never exceeds her limit,** counting the effort of the day's ticks, **and never includes a pot that's out of reach.** That's proved of the plan that the server sends for today. Finding the day's limit and its ticks, and which of them were her own work, is only tested.
- The planner's round has only dry pots, driest first. A dry pot within reach is left off only if it doesn't fit after those that are at least as dry.
- Each dry pot that the planner is given goes on her round or the helper's list, and never on both. A moist one is watered early just when it's out of reach or over her usual limit, isn't freshly watered, and won't last until the next visit. Finding that visit is only tested.
- **Rain makes no difference to a sheltered pot,** and moving a pot into the open doesn't give it the rain that it missed. How many days a pot has left, and that rain does count in the open, are only tested.
- **Only the gardener can change her limit, her pots, or her rainy days and visits,** whichever mutation is called.
- Only she and her helpers can tick off watering, each in their own name, and only she can take back another's tick. Only she can invite a helper or remove another person, and each helper who joins uses up an invitation. The test of its code and its age is only tested.
- A patio's private rows are opened only for its gardener and its helpers, apart from testing an invitation's code and the store's own rules. That no reply gives away anything else is only tested.

That nothing is watered or rained on for a day that hasn't come is checked on every change.

## What's only tested

Everything on the page, the forecast, time zones and accounts. The tests open the page as each person and read its figures back, compare weeks of use with a plain model, and try strangers, stale screens, simultaneous ticks, lost replies and crashes.

## The code

- src/garden.stet has the records, src/state.stet the tables and their rules, and src/access.stet says who may see and do what.
- src/moisture.stet, round.stet, helper_list.stet and outlook.stet are the planner, which is all pure functions. The files that src/routes.stet names export what the page calls.
- site/ is the page, which starts in site/src/app.stet. It uses Stet's look, icons, avatars, dialogs, toasts and data table. The combobox is left out, since the one long list, time zones, is answered by the device. The days on the calendar, the week's chart and the pots are drawn by hand, since there's no part for them.
- After changing a saved type, run `stet accept`.

## Putting it online
Stet's pages are experimental. Anyone who can reach the server can join and set up a patio, and there's no administrator.

For a hosting service, run `stet release --verify --target x86_64-linux-gnu` and then `stet deploy docker`, which adds a Dockerfile and out/backup. Ship everything in out/, and give it these settings. `stet doc DEPLOY BACKUPS` has the rest.
- HOST=0.0.0.0 serves other machines, and PORT is 8080 by default. HOSTS lists the names that people call it by, separated by commas, such as notes.example.com or a router's nas.lan or nas.fritz.box. The server refuses any other, apart from an address or a local name such as localhost.
- STET_BEHIND_PROXY=https says that a proxy in front of it handles TLS. With no proxy, as on a local network, set it to `none`. Passwords and cookies then travel unencrypted.
- DATA is the folder that it saves in, which has to be on a disk that lasts. After the first start, set DATA_THERE=1, so that it won't start empty if that disk is missing. Back it up with `out/backup --from FOLDER --to NEW_FOLDER`, and never with cp.
- SMTP is the mail relay's HOST:PORT, and SMTP_LOGIN is user:password@HOST if it needs a login. MAIL_FROM is the sender's address, and SITE_URL is where a mail's links lead. The server starts without these, but nobody can join until they're set. On your own machine, SMTP=log prints each mail instead.
