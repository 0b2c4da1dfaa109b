# Patio Care Within Reach

This is a watering planner for a gardener who uses a wheelchair. She lists her pots, and says how much effort she wants to spend in a day. The app gives her a daily round that fits, with the driest pots first, and saves the awkward ones for a helper. Both of them tick off what they water.

She can also enter rain, her helper's visits and rest days, and mark a pot that's wilting. The app then has pots watered early where that helps, warns of any that will be left dry in the next two weeks, and suggests the best day for one more visit. [NOTES.md](NOTES.md) has the exact rules.

The app can't know that a helper has gone, so until midnight it takes today's visit to be still to come. On a visit day, the warning therefore names each wilting pot on his list as still waiting, whether he has been or not. If he has gone, she can take today's visit back, and the warning then counts the days that those pots will be dry.

## Running it

With Stet installed, run this in the project's folder, and open http://127.0.0.1:8081 once it's ready.

    stet run --watch

It saves what you enter in data/, and prints each email in the terminal instead of sending it.

## An example

1. Press **Create an account**. Enter maya@example.com, the name Maya and the password `a-password`, and press **Join**. Copy the code from the terminal into **Code**, and press **Join** again.
2. Change **Your usual daily limit** to 6, and press **Set up my patio**. The screen says "There are no pots here yet".
3. Press **Add your first pot** for the first of these, and **Add a pot** for each of the others. Leave **Last watered** blank, which means that the pot needs water now, and press **Add this pot**.

   | Name | Days it stays moist | Effort | Switch on |
   |-|-|-|-|
   | Tomato | 2 | 3 Medium | |
   | Mint | 3 | 2 Light | Sheltered |
   | Basket | 4 | 1 Easy | Out of reach |
   | Lemon | 5 | 4 Hard | |

4. Press **Round**. Her round is Tomato and then Mint, both "Dry today". They take 5 of her 6 points, so it says "0 done", "5 to go" and "1 spare". Under "For the helper" are Basket, "Dry today · Out of reach", and Lemon, "Dry today · Over today's limit". No visit is entered, so the warning says "2 pots will be left dry".
5. Press **Mark watered** on Tomato, and it says "3 done", "2 to go" and "1 spare". Do the same for Mint, and it says "That's the round done".
6. Press **Add a helper** and then **Invite a helper**. Open the link in a private window or another browser, join as Sam with sam@example.com, and press **Help Maya**.
7. Sam sees the "Helper's list", headed "If a helper comes today", with Basket and Lemon under "Dry now". Press **Mark watered** on both, and it says "Nothing needs a helper today". On Maya's **Round**, the panel for the helper now says "No pot is kept waiting."

## What's proved

`stet prove` shows that the server keeps these promises for every input. The proofs take Stet's own libraries on trust, and say nothing of a call that panics.

- Her round never takes more than what's left of the day's limit, and never includes a pot that's out of reach. That goes for the week ahead too.
- Today's round starts with wilting pots, and then the driest. A dry pot within reach is left off only if it doesn't fit after those that are at least as dry, so watering early never takes its place.
- Every pot that's dry today is on her round or on the helper's list, and no pot is on both.
- The moist pots that are listed for watering early today are the ones that NOTES.md calls for. One of those rules asks whether a pot would fit tomorrow's round, and working out that round is only tested.
- How moist a pot is today follows from the watering, rain and wilting marks that are saved.
- Rain never counts for a sheltered pot, and rain that a pot has missed stays missed. A pot that she shelters and puts back on the same day keeps the rain of earlier days.
- The warning names every wilting pot that isn't on her round, and every pot that the forecast leaves dry. The visit that it suggests is the one that the forecast says would save the most dry days.
- Only the gardener can change her limit, her pots, her rainy days and her visits. Only she and her helpers can tick off watering, each under their own account, and nobody can record watering or rain for a day that hasn't come.
- Setting a limit or a visit for some days changes no other day's. A rest day that she chooses lasts until she sets that day's limit again. A change of time zone never raises her limit or removes a visit.
- Nobody becomes a helper without her invitation. A stranger who asks for a patio's plans, pots, calendar, diary, helpers or settings is refused just as if it didn't exist.

## What's only tested

`stet test` needs Node 22.15 or later, and Chromium. It covers these, which aren't proved:

- The tests open the page as each person, and read back what it shows. One of them follows the example above.
- They play weeks of use against a plain model of the rules. That checks which pots the forecast expects to be dry or watered after today, the figures that follow from that, and the order of the helper's list.
- They check which day it is in the patio's time zone, and what a change of zone does to wilting marks.
- They check that accounts work, that fair requests are accepted and bad ones refused, and that no other call tells a stranger anything.
- They try simultaneous ticks, lost replies, crashes, and the upgrade of records that an earlier release saved.

## The code

The server is in src/, and the page is in site/. [AGENTS.md](AGENTS.md) says where things are, and how to change them safely.

The page uses Stet's look, icons, avatars, dialogs, toasts and data table. It leaves out the combobox, since the device answers the one long list, which is time zones. The calendar's days, the week's chart and the pots are drawn by hand, since Stet has no part for them.

## Putting it online

Stet's pages are experimental. Anyone who can reach the server can join and set up a patio, and there's no administrator.

For a hosting service, run `stet release --verify --target x86_64-linux-gnu` and then `stet deploy docker`, which adds a Dockerfile and out/backup. Ship everything in out/, and give it these settings. `stet doc DEPLOY BACKUPS` has the rest.
- HOST=0.0.0.0 serves other machines, and PORT is 8080 by default. HOSTS lists the names that people call it by, separated by commas, such as notes.example.com or a router's nas.lan or nas.fritz.box. The server refuses any other, apart from an address or a local name such as localhost.
- STET_BEHIND_PROXY=https says that a proxy in front of it handles TLS. With no proxy, as on a local network, set it to `none`. Passwords and cookies then travel unencrypted.
- DATA is the folder that it saves in, which has to be on a disk that lasts. After the first start, set DATA_THERE=1, so that it won't start empty if that disk is missing. Back it up with `out/backup --from FOLDER --to NEW_FOLDER`, and never with cp.
- SMTP is the mail relay's HOST:PORT, and SMTP_LOGIN is user:password@HOST if it needs a login. MAIL_FROM is the sender's address, and SITE_URL is where a mail's links lead. The server starts without these, but nobody can join until they're set. On your own machine, SMTP=log prints each mail instead.

A new release opens the data that any earlier one saved. Take a backup before you upgrade, since an earlier release may refuse the data after that.
