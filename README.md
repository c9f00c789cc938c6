# Crop Clock

A farm advice board that shows each tip when a farmer's field reaches the right stage. Advisers enter each day's high and low, and post tips that are tied to a crop's stages. Farmers add their fields, report the stage that they see, and get the tips that apply today, with those about to expire first. They also see the tips that are coming up, and the date that each stage is expected, from the last ten years' temperatures. Advisers see how many of the shared fields each tip is due, done or coming up in, and which. NOTES.md has the rules.

The app can't tell a replanting from a correction, so it has one rule for both. Saving a planting date that's later than the saved one clears all of that field's done marks, including those of tips that aren't due now. An earlier date, the same date or a refused save keeps them, and other fields keep theirs.

Pasted temperatures are never converted. A paste is refused if one of its headings names the unit that the board doesn't use, but that's the only way for the app to tell. Where no heading names a unit, the figures are taken to be in the board's, so Celsius figures under "Date,High,Low" are saved as Fahrenheit on a Fahrenheit board.

## Starting it
It's written in Stet, and its tests and `stet run --watch` need Node 22.15 or later.

    ADMIN_EMAIL=you@example.com ADMIN_PASSWORD=… stet run --watch    # serves http://127.0.0.1:8081
    stet prove --thorough && stet test --thorough --scripts          # what a change has to pass
    stet accept                                                      # after a saved type changes

Sign in as that admin, and open Settings to choose the time zone and the unit, or to load a sample season. Make advisers under People, and paste past years' temperatures under Weather. Anyone can join as a farmer, with a mailed code that `stet run` prints. An admin can demote or disable any other admin. The server also starts with no settings, but then has no admin to open the board.

## What's proved, and what's tested
The proofs are about what the server saves and sends. Everything on the page is only tested, including what its forms fill in. The proofs share these limits:
- A stage is the estimated one. With days missing, the real crop can be further on.
- They start from who is signed in, that person's role and the district's today. Getting those right is only tested, and so is who may give a role, or invite or disable someone.
- They trust that saved rows read back unchanged, and say nothing of a call that panics.

**Proved for every change to the saved data** (src/state.stet):
- Only a field's own farmer can change or delete it, and nobody can add a field once they have 2,000.
- Only advisers and admins change temperatures, crops and tips, and a tip carries the name of whoever last wrote it. Only admins change the settings.
- Moving a field's planting date later leaves no tip done in it.
- No temperature or new observation is saved for a day after today.
- No change puts an observation after its field's harvest, or moves one to another crop.
- A crop is never removed and keeps its number of stages, so no tip or observation ever loses its stage. A new release also checks that on the data that it starts with.
- On a Celsius board, no crop is added or edited to have a cap above 60°. One that an earlier release saved can stay as it is.
- The unit can't change once there's a temperature or a crop.

**Proved of a field's stage** (src/growth.stet, src/standings.stet, src/season.stet and src/observations.stet):
- A field's warmth adds up each day since its planting, or since its latest observation. An observation restarts the count 0%, 50% or 80% of the way through the stage that was seen.
- Each day is added once, never takes warmth away, and adds nothing if it's missing. The stage is the last one whose total has been reached.
- On the day of an observation the stage is the one that was seen, and it's never an earlier one afterward. An observation doesn't change the stage or the warmth of any day before it.
- The stage never goes back as days pass and missing ones are filled in. That takes a correction or a new observation.
- A farmer's list has each of their fields. The stage and the warmth follow these rules there, on a field's own screen and for each day in its chart.
- In a field's list of stages, one after the first that was reported as just begun has the date of the latest such report. That leaves out a report for a day after the harvest, which only an earlier release could save.
- A field's missing days are exactly those with no temperature since its planting or its latest observation, up to yesterday or its harvest.
- A farmer's report is saved, and other days' reports are kept. It's refused only if its stage isn't one of the crop's, if it's before the planting, after the harvest or in the future, or if it contradicts another day's.
- A farmer can mark a field harvested at any time from its planting date on. Which date the harvest gets is only tested.

**Proved of the tips that are due,** on Today and on a field's screen (src/advice.stet, with the rules in src/advice_rules.stet):
- A growing field gets every tip for its crop and its present stage, once each, and no others.
- No tip is sent once its stage has passed, whether by the saved temperatures, by anything that the farmer has seen or by the harvest. That holds even if the server has the wrong date.
- Each tip has the right degree days left, and the days that those are expected to take. The tips with the least time left come first.

**Proved of expected dates** (src/almanac.stet, src/outlook.stet and src/season.stet, with the rules in src/date_rules.stet):
- A coming day is expected to add the average warmth of that date in the last ten years, leaving out years with no temperature. February 29 uses February 28's. A day with no such history is expected to add the recent pace, which is the average of the last two weeks.
- A field looks ahead over 365 days, from today on. Those leave out any day that has a temperature, or isn't after its planting and its latest observation.
- A stage's date is the day on which its total is expected to be reached. A planned field's first stage has the planting date.
- A date is marked "at the recent pace" exactly when a day that was counted for it had no history.
- A stage that's listed as ahead has a date, unless the 365 days don't reach it or the field is harvested.
- If each day adds what was expected, and nothing else changes, the field reaches the stage on that date and not before.
- Expected warmth never changes a field's stage, its warmth, its missing days or which tips are due.

**Proved of the tips that are coming up** (src/upcoming.stet, with the rules in src/upcoming_rules.stet):
- A field's list has every tip that's ahead in it and isn't done, and no others. Each is there once, with the date of its first stage.
- Today's list has each tip that's ahead in one of the person's own fields with a date at most 14 days off, and no others. Each is there once, with the dates for just those fields.
- A tip is never coming up in a field where it's due, or where its stage has passed.
- Only tested: the order of both lists, the names of fields and stages in them, and that a field has just one row under a tip.

**Proved of where a tip applies** (src/reach.stet and src/tips.stet, with the rules in src/reach_rules.stet). These cover working out a tip's list and its numbers. That each request uses the right tip and adviser, and the current date, fields and accounts, is only tested.
- A tip's list has every shared field where it's due, or ahead with a date at most 14 days off, unless the farmer is disabled. It has no others, so never a private one, and none twice. Each row has its field's name and its farmer's.
- A tip's three numbers match its list, when both are worked out at the same moment.
- A row agrees with that field's own screen about whether the tip is done, the days and degree days that it has left, and its date.
- Only tested: the order of the rows, that the Tips table has every tip with its own title beside its numbers, and that farmers are refused both.

**Proved of done marks** (src/fields.stet, src/advice.stet and src/observations.stet):
- Editing a field clears its marks exactly when a later planting date is saved. It never adds one, or touches another field's.
- Marking a tip done, or undoing that, changes that mark and no other.
- A harvest, or reporting or removing an observation, changes no mark. That other changes, such as editing a tip, leave marks alone isn't proved.

**Proved of a field's privacy** (src/privacy.stet, src/access.stet and src/fields.stet):
- A field can be opened by its farmer, and by advisers and admins while it's shared. Nobody else can open it, and the compiler checks that no query has another way in.
- A new field is saved as shared or private, just as the farmer's request said.
- Anyone else who asks for a field by its id, or tries to change it, gets the same answer as if it didn't exist. That covers today's five queries and six mutations that take a field's id. A new one has to be added to the proofs by hand.
- A farmer's lists have only their own fields. The advisers' list has only shared ones, and none of a disabled person's.
- Disabling or enabling someone changes no field.
- Only tested: that an edit which turns sharing on or off is saved that way, that nothing else changes it, and that a shared field's screen says that it's shared.
- Only tested: that the advisers' list is built from the current fields and accounts, and that enabling someone brings their fields back.
- Only tested: that a hidden field leaves no trace in the order of a list or in any other reply, and that a neighbor's open page is sent nothing when it changes. Neither the proofs nor the tests cover how long a reply takes.

**Checked on every save, but not proved for every change:**
- Only an adviser or an admin sets someone else's name.
- A field's observations are in order, never go back a stage and aren't before its planting. It's proved that reporting one, removing one and moving the planting date all keep to that.

**Also only tested:**
- Reading pasted temperatures, and refusing those whose headings name the other unit.
- The countdown to a field's next stage, and that its chart has every day and its list every stage.
- Whether a stage is listed as reached, and on what date, if it's the first or wasn't reported as just begun.
- The stage in the advisers' list, the missing days in the chart and on the Weather screen, and that screen's count of days with no history.
- That other changes are accepted when they should be, and saved as they were sent. src/model.tests compares the server with a plain model, over generated runs that also pass days, change the time zone, disable a farmer and restart.
- That saving a tip or a crop keeps a colleague's changes to other boxes, and that a double click removes just one stage.
- That the server starts with a Celsius crop whose cap is too hot, and that the crop can then be corrected or retired.
- That outsiders get the same replies from every route, whether or not a farmer adds a field, reports or removes an observation, edits a note, marks a tip done, harvests, stops sharing or deletes. That test only tries loading the sample where it's refused.
- People acting at once, lost replies, crashes, and farms of 200 and 2,000 fields in the built program, with 16 years of history.

The crops that an adviser can start from have round, typical totals, and the sample's tips are examples. No agronomist has checked either.

## Finding your way
- src/ is the server. Start with state.stet, growth.stet and timing.stet. access.stet says who may see a field. almanac.stet has the expected warmth, upcoming.stet the tips that are ahead, and reach.stet the fields where each tip applies. privacy.stet and the four files that end in _rules.stet are only for the proofs.
- site/ is the page, which starts in site/src/app.stet. share/ has the types that both sides use.
- The page uses Stet's look, data table, dialogs, menus, combobox, toasts, tooltips and icons. These parts were left out: the data table for the calendar and a crop's stages, which have one fixed order and nothing to filter; sortable, since stages are in the order of their totals; the range slider, since a tip's stages are chosen by name; and uploads, since temperatures are pasted as text. Stet has no part for charts.

## Putting it online
Stet's pages are experimental.

For a hosting service, run `stet release --verify --target x86_64-linux-gnu` and then `stet deploy docker`, which adds a Dockerfile and out/backup. Ship everything in out/, and give it these settings. `stet doc DEPLOY BACKUPS` has the rest.
- HOST=0.0.0.0 serves other machines, and PORT is 8080 by default. HOSTS lists the names that people call it by, separated by commas, such as notes.example.com or a router's nas.lan or nas.fritz.box. The server refuses any other, apart from an address or a local name such as localhost.
- STET_BEHIND_PROXY=https says that a proxy in front of it handles TLS. With no proxy, as on a local network, set it to `none`. Passwords and cookies then travel unencrypted.
- DATA is the folder that it saves in, which has to be on a disk that lasts. After the first start, set DATA_THERE=1, so that it won't start empty if that disk is missing. Back it up with `out/backup --from FOLDER --to NEW_FOLDER`, and never with cp.
- ADMIN_EMAIL and ADMIN_PASSWORD add an admin. Use an address that's yours, since its mail can reset the password. If no admin can sign in, a new address adds another.
- SMTP is the mail relay's HOST:PORT, and SMTP_LOGIN is user:password@HOST if it needs a login. MAIL_FROM is the sender's address, and SITE_URL is where a mail's links lead.
