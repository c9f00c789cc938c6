# Crop Clock

A farm advice board that shows each tip when a farmer's field reaches the right stage. Advisers enter each day's high and low, and post tips that are tied to a crop's stages. Farmers add their fields, report the stage that they see, and get the tips that apply today, with those about to expire first. NOTES.md has the rules, and the questions that the brief left open.

## Starting it
It's written in Stet, and its tests and `stet run --watch` need Node 22.15 or later.

    ADMIN_EMAIL=you@example.com ADMIN_PASSWORD=… stet run --watch    # serves http://127.0.0.1:8081
    stet prove --thorough && stet test --thorough --scripts          # what a change has to pass
    stet accept                                                      # after a saved type changes

Sign in as that admin, and open Settings to choose the time zone and the unit, or to load a sample season. Make advisers under People. Anyone can join as a farmer, with a mailed code that `stet run` prints. An admin can demote or disable any other admin. The server also starts with no settings, but then has no admin to open the board.

## What's proved, and what's tested
**Proved for every change to the saved data** (src/state.stet):
- Only a field's own farmer can change or delete it.
- Only advisers and admins change temperatures, crops and tips, and a tip carries the name of whoever last wrote it. Only admins change the settings.
- No temperature is saved for a day after the district's today. Working out today from the time zone is only tested.
- A crop is never removed and keeps its number of stages, a tip is only saved with stages that its crop has, and the unit can't change once there's a temperature or a crop.

**Proved of the functions that decide** (src/growth.stet, src/timing.stet and src/access.stet):
- A field's warmth is the sum of each day's since its planting or its latest observation. A day is counted once, never takes warmth away, and adds nothing if it's missing. The stage is the last one whose total has been reached.
- On the day of an observation the stage is the one that was seen, and it's never an earlier one afterward. Where in that stage the count restarts is only tested.
- Between two dates, the days that are reported as missing are exactly those before today that have no temperature.
- Of the tips that it's checked against, a growing field gets all those for its crop and its stage. It gets none whose stage has passed, whether by the warmth or by what the farmer saw.
- Sorting loses no tip, and none comes after one that has longer left. How long each has left is only tested.
- A field can be opened by its farmer, and by nobody else but an adviser or an admin while it's shared. The compiler checks that queries open fields only that way. That they don't give away a field's id, or whose it is, is only tested.

**Checked on every save, but not proved:** an observation is of a stage that its crop has, isn't dated in the future or before the planting, and doesn't go back a stage.

**Only tested:** that the queries give those functions the right field, dates and tips, and everything on the page, including the chart and the Weather screen's missing days. Other tests compare the replies to an outsider with a field there and without it, have people act at once, lose replies, crash the server, and run a farm of 200 fields through the built program.

The crops that an adviser can start from have round, typical totals, and the sample's tips are examples. No agronomist has checked either.

## Finding your way
- src/ is the server. Start with state.stet, growth.stet and timing.stet. access.stet says who may see a field.
- site/ is the page, which starts in site/src/app.stet. share/ has the types that both sides use.
- The page uses Stet's look, data table, dialogs, menus, combobox, toasts, tooltips and icons. These parts were left out: the data table for the calendar and a crop's stages, which have one fixed order and nothing to filter; sortable, since stages are in the order of their totals; the range slider, since a tip's stages are chosen by name; and uploads, since temperatures are pasted as text. Stet has no part for charts.

## Putting it online
Stet's pages are experimental.

For a hosting service, run `stet release --verify --target x86_64-linux-gnu` and then `stet deploy docker`, which adds a Dockerfile and out/backup. Ship everything in out/, and give it these settings. `stet doc DEPLOY BACKUPS` has the rest.
- HOST=0.0.0.0 serves other machines, and PORT is 8080 by default. HOSTS lists the names that people call it by, separated by commas, such as notes.example.com or a router's nas.lan or nas.fritz.box. The server refuses any other, apart from an address or a local name such as localhost.
- STET_BEHIND_PROXY=https says that a proxy in front of it handles TLS. With no proxy, as on a local network, set it to `none`. Passwords and cookies then travel unencrypted.
- DATA is the folder that it saves in, which has to be on a disk that lasts. After the first start, set DATA_THERE=1, so that it won't start empty if that disk is missing. Back it up with `out/backup --from FOLDER --to NEW_FOLDER`, and never with cp.
- ADMIN_EMAIL and ADMIN_PASSWORD add an admin. Use an address that's yours, since its mail can reset the password. If no admin can sign in, a new address adds another.
- SMTP is the mail relay's HOST:PORT, and SMTP_LOGIN is user:password@HOST if it needs a login. MAIL_FROM is the sender's address, and SITE_URL is where a mail's links lead.
