# Crop Clock

A farm advice board that shows each tip when a farmer's field reaches the right stage. Advisers enter each day's high and low, and post tips that are tied to a crop's stages. Farmers add their fields, report the stage that they see, and get the tips that apply today, with those about to expire first. They also see the tips that are coming up, and the date that each stage is expected, from the last ten years' temperatures. Advisers see how many of the shared fields each tip is due, done or coming up in, and which. NOTES.md has the rules.

The app can't tell a replanting from a correction, so it has one rule for both. Saving a planting date that's later than the saved one clears all of that field's done marks, including those of tips that aren't due now. An earlier date, the same date or a refused save keeps them, and other fields keep theirs.

## Starting it
It's written in Stet, and its tests and `stet run --watch` need Node 22.15 or later.

    ADMIN_EMAIL=you@example.com ADMIN_PASSWORD=… stet run --watch    # serves http://127.0.0.1:8081
    stet prove --thorough && stet test --thorough --scripts          # what a change has to pass
    stet accept                                                      # after a saved type changes

Sign in as that admin, and open Settings to choose the time zone and the unit, or to load a sample season. Make advisers under People, and paste past years' temperatures under Weather. Anyone can join as a farmer, with a mailed code that `stet run` prints. An admin can demote or disable any other admin. The server also starts with no settings, but then has no admin to open the board.

## What's proved, and what's tested
The proofs are about the server, and about the stage that's estimated. With days missing, the real crop can be further on. The proofs start from who is signed in and from the district's today, and getting those two right is only tested. They take the store's word that rows read back as they were saved, and say nothing of a call that panics.

**Proved for every change to the saved data** (src/state.stet):
- Only a field's own farmer can change or delete it, and nobody gains a field beyond 2,000.
- Only advisers and admins change temperatures, crops and tips, and a tip carries the name of whoever last wrote it. Only admins change the settings.
- A change that moves a field's planting date later leaves no tip done in it.
- No temperature or new observation is saved for a day after today.
- No change puts an observation after its field's harvest, or moves one to another crop.
- A crop is never removed and keeps its number of stages, and no tip or observation is ever without its stage. A new release also tests that on the rows that it starts with.
- On a Celsius board, no crop is added or edited to have a cap above 60°. One that an earlier release saved can stay as it is.
- The unit can't change once there's a temperature or a crop.

**Proved of the tips that are sent,** for all of a farmer's fields and for one field (src/advice.stet, with the rules in src/advice_rules.stet):
- They're every saved tip that's for a growing field's crop and its stage today, and no others. None is sent twice for one field.
- None comes after its stage has passed, whether by the saved temperatures, by anything that the farmer has seen or by the harvest. That holds whatever the server takes today to be.
- Each has the degree days that are left, and the number of counted days that those are expected to take. None comes after one that has longer left.

**Proved of expected dates** (src/almanac.stet, src/outlook.stet and src/season.stet, with the rules in src/date_rules.stet):
- A coming day is expected to add the average warmth of the last ten times that it came round before today, leaving out years with no temperature, or else the pace of the last two weeks. February 29 uses February 28's.
- The counted days are the first 365 from today on that have no temperature, and come after the field's planting and its latest observation.
- A date that's given for a stage is the counted day on which its total is reached, or a planned field's planting date for the stage that it starts at. It's sent as being at the recent pace just if a day that was counted for it had no history. A stage that's listed as ahead only goes without a date if those days don't reach it, or the field is harvested.
- If each counted day adds what was expected, and nothing else changes, the field reaches the stage on that date and not before.
- Expected warmth has no say in a field's stage, its warmth, its missing days or which tips are due, since each of those is proved to follow from the saved rows alone.

**Proved of the tips that are coming up** (src/upcoming.stet, with the rules in src/upcoming_rules.stet):
- A field's list has every saved tip that's ahead in it and isn't done, and no others. Each is there once, with the date of its first stage.
- Today's list has each tip that's ahead in one of the person's own fields with a date at most 14 days off, and no others. Each is there once, with the dates for just those fields.
- In neither is a tip coming up in a field where it's due, or where its stage has passed, whether by the saved temperatures, by anything that the farmer has seen or by the harvest.
- The order of both lists, the names of fields and stages in them, and that a field has just one row under a tip are only tested.

**Proved of where a tip applies** (src/reach.stet and src/tips.stet, with the rules in src/reach_rules.stet):
- A tip's list has every shared field where it's due, or ahead with a date at most 14 days off, unless the farmer is disabled. It has no others, so never a private one, and none twice. Each row has its field's name and its farmer's.
- With the same saved rows and accounts, and at the same moment, a tip's three numbers are those of its rows.
- A row says what that field's own screen is sent about the tip: that it's done, that it's due with the same days and degree days left, or that it's ahead with the same date.
- The order of the rows, that the Tips table has every tip, that both are built from the current fields and accounts, and that farmers are refused them are only tested.

**Proved of done marks** (src/fields.stet, src/advice.stet and src/observations.stet):
- Editing a field clears its marks just when a later planting date is saved. It never adds one, or touches another field's.
- Marking a tip done, or undoing that, changes only that tip in that field. A harvest, or reporting or removing an observation, changes no mark. That the remaining mutations leave marks alone isn't proved.

**Proved of a field's stage** (src/growth.stet, src/standings.stet and src/season.stet):
- Its warmth is the sum of each day's since its planting, or since its latest observation, which restarts the count 0%, 50% or 80% of the way through the stage that was seen. A day is counted once, never takes warmth away, and adds nothing if it's missing. The stage is the last one whose total has been reached.
- On the day of an observation the stage is the one that was seen, and it's never an earlier one afterward. An observation changes nothing before its date.
- The stage never goes back as days pass and missing ones are filled in. That takes a correction or a new observation.
- A farmer's list has each of their fields. There and on a field's own screen, the stage and the warmth are those of the saved field and weather, and the missing days are exactly the counted days before today that have no temperature. Each day in the chart has that day's stage and warmth.
- A farmer's report is refused only if it's for another crop or a stage that isn't there, is before the planting, after the harvest or in the future, or contradicts another day's. Otherwise it's saved, and other days' are kept. Marking a field harvested is refused only before its planting date.

**Proved of a field's privacy** (src/privacy.stet and src/access.stet):
- A new field is saved with the details that were sent, including whether it's shared, and an edited one with those that its farmer is then shown. That no other change touches its sharing is only tested.
- A field can be opened by its farmer, and by nobody else but an adviser or an admin while it's shared. The compiler checks that queries open fields only that way.
- To anyone else, adding, changing or deleting it makes no difference to the five queries that take a field's id. The six mutations that take one refuse it just as they would if it weren't there. A new export has to be added to those proofs by hand.
- A farmer's lists have only their own fields, and the advisers' list only shared ones. That a hidden field doesn't show in their order, or in any other reply, is only tested.
- Disabling or enabling someone changes no field, and the advisers' list has none of a disabled person's. That the list is built from the current fields and accounts, and that enabling someone brings their fields back, are only tested.
- That a neighbor's open page is sent nothing when a field changes is only tested. Neither the proofs nor the tests cover how long a reply takes.

**Checked on every save, but not proved for every change:** only an adviser sets someone else's name, and a field's observations are in order, never go back a stage and aren't before its planting. It's proved that today's ways to report one, remove one and move the planting date keep to that.

**Only tested:**
- Everything on the page, the countdown to a field's next stage, which of its stages are listed as reached and on what dates, the stage in the advisers' list, the missing days in the chart and on the Weather screen, and that screen's count of days with no history.
- That the other mutations accept what they should, and save what was sent. src/model.tests compares the server with a plain model, over generated runs that also pass days, change the time zone, disable a farmer and restart.
- That the server starts with a Celsius crop whose cap is too hot, and that the crop can then be corrected or retired.
- That outsiders get the same replies from every route, whether or not a farmer adds a field, reports or removes an observation, edits a note, marks a tip done, harvests, stops sharing or deletes. Loading the sample is only tried where it's refused.
- People acting at once, lost replies, crashes, and farms of 200 and 2,000 fields in the built program, with 16 years of history.

The crops that an adviser can start from have round, typical totals, and the sample's tips are examples. No agronomist has checked either.

## Finding your way
- src/ is the server. Start with state.stet, growth.stet and timing.stet. access.stet says who may see a field. almanac.stet has the expected warmth, upcoming.stet the tips that are ahead, and reach.stet the fields where each tip applies. privacy.stet and the four files that end in _rules.stet are only for the proofs.
- site/ is the page, which starts in site/src/app.stet. share/ has the types that both sides use.
- The page uses Stet's look, data table, dialogs, menus, combobox, toasts, tooltips and icons. These parts were left out: the data table for the calendar and a crop's stages, which have one fixed order and nothing to filter; sortable, since stages are in the order of their totals; the range slider, since a tip's stages are chosen by name; and uploads, since temperatures are pasted as text. Stet has no part for charts.

## Putting it online
Stet's pages are experimental.

For a hosting service, run `stet release --verify --target x86_64-linux-gnu` and then `stet deploy docker`, which adds a Dockerfile and out/backup. Ship everything in out/, and give it these settings. `stet doc DEPLOY BACKUPS` has the rest.
- HOST=0.0.0.0 serves other machines, and PORT is 8080 by default. HOSTS lists the names that people call it by, separated by commas, such as notes.example.com or a router's nas.lan or nas.fritz.box. The server refuses any other, apart from an address or a local name such as localhost.
- STET_BEHIND_PROXY=https says that a proxy in front of it handles TLS. With no proxy, as on a local network, set it to `none`. Passwords and cookies then travel unencrypted.
- DATA is the folder that it saves in, which has to be on a disk that lasts. After the first start, set DATA_THERE=1, so that it won't start empty if that disk is missing. Back it up with `out/backup --from FOLDER --to NEW_FOLDER`, and never with cp.
- ADMIN_EMAIL and ADMIN_PASSWORD add an admin. Use an address that's yours, since its mail can reset the password. If no admin can sign in, a new address adds another.
- SMTP is the mail relay's HOST:PORT, and SMTP_LOGIN is user:password@HOST if it needs a login. MAIL_FROM is the sender's address, and SITE_URL is where a mail's links lead.
