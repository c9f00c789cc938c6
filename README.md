# Crop Clock

Crop Clock is a farm advice board that shows each tip when a farmer's field reaches the right stage. Two neighbors who planted corn three weeks apart need different advice today, so the app estimates each field's stage by adding up the warmth since it was planted.

Advisers enter each day's high and low, and post tips that are tied to a crop's stages. Farmers add their fields, report the stage that they see, and get the tips that apply today, with those about to expire first. They also see which tips are coming up, and when. If a farmer shares a field, advisers can see which tips apply in it. NOTES.md has the rules in full.

## Trying it
You need Stet, and Node 22.15 or later. Start the server from this folder:

    ADMIN_EMAIL=you@example.com ADMIN_PASSWORD=a-long-password DATA=tmp/demo stet run --watch

1. Open http://127.0.0.1:8081, and sign in with that email address and password.
2. Open Settings, press "Load a sample season", and then press "Load it".
3. Open Fields, and then North forty and Creek bottom in turn. Both are corn, but they get different advice:

| Field | Planted | Stage | Advice |
|-|-|-|-|
| North forty | Six weeks ago | Ten leaves (V10) | "Send in a leaf sample" and "Check the lower leaves for gray leaf spot" |
| Creek bottom | Three weeks ago | Three leaves (V3) | "Count your stand", "Look for cut plants", "Finish spraying before six leaves" and "Side-dress nitrogen" |

The sample's weather is made up, and ends yesterday whenever you load it. Its tips are examples, and its crops, like those that an adviser can start from, have round, typical totals. No agronomist has checked either. To start afresh, stop the server and delete tmp/demo.

## Running a real board
Start the server with your own address and password, and without `DATA`, so that it saves in data/. With no settings at all it still starts, but has no admin to open the board.

1. Choose the time zone and the unit under Settings. Do that first, since the unit is fixed once a temperature or a crop is saved.
2. Add crops under Crops, and post their tips under Tips.
3. Paste this season's temperatures under Weather, and then enter each new day's. Pasting up to ten past years improves the expected dates.
4. Make advisers under People. An admin can demote or disable any other admin.

Anyone can then join as a farmer, with a mailed code, and add their fields. Until a mail relay is set, the server prints that code.

## What's proved, and what's only tested
The proofs are about what the server saves and sends. They start from who is signed in, that person's role and today's date. They trust Stet's libraries and that saved rows read back unchanged, and say nothing of a call that panics. A stage here is the estimated one, and with days missing the real crop can be further on.

These are the main things that are proved:
- **Stages.** A field's stage follows from the warmth since its planting or its latest observation. An observation overrides the estimate from its day on, and changes nothing before it. A missing day adds no warmth, and the field's card and screen are sent just the days that are missing.
- **Due tips.** A growing field gets every tip for its crop and its stage, and no others, with the right time left and the most urgent first. No tip is due once its stage has passed.
- **Dates.** A coming day is expected to add its date's average warmth over the last ten years, or else that of the last two weeks. If each day does, and nothing else changes, a field reaches a stage on just the date that was given. A stage after the first that was reported as just begun, by the day of any harvest, has the date of the latest such report.
- **Tips that are coming up.** A field lists just the tips that are ahead in it, and Today just those that are at most 14 days off in the person's own fields. None of them is due or has passed in that field.
- **Where a tip applies.** A tip's list has just the shared fields where it's due, done or coming up, leaving out a disabled farmer's. For the same data, it agrees with the tip's numbers and with each field's own screen. That each request uses the right tip and adviser, and the current data, is only tested.
- **Privacy.** Only its farmer can change a field, and only they and, while it's shared, advisers and admins can open it. To anyone else, today's five queries and six mutations that take its id answer as if it weren't there.
- **Saved data.** Only advisers and admins change temperatures, crops and tips, and only admins the settings. No temperature or new observation is saved for a day that hasn't come, saved temperatures never change their unit, and no tip or observation loses its stage. Editing a field clears its done marks just when its planting date moves later.

Two rules are checked on every save, but aren't proved for every change. Only an adviser or an admin sets someone else's name, and a field's observations stay in order and never come before its planting.

These things are only tested:
- **The page.** Nothing on it is proved, including what its forms fill in and how they keep a colleague's changes.
- **Accounts and input.** This covers signing in, giving roles, inviting and disabling people, working out today's date, and reading pasted temperatures.
- **Details of the screens.** These include the order of every list but the due tips, the other dates of stages that were reached, a harvest's date, the countdown to the next stage, the missing days in the chart and on the Weather screen, and the stages in the advisers' list of fields.
- **The rest of privacy.** Tests check that turning sharing on or off is saved, and that a hidden field leaves no trace in any other reply. Nothing covers how long a reply takes.
- **That most changes are accepted when they should be, and saved as they were sent.** The tests compare the server with a plain model, and try people acting at once, lost replies, crashes and a farm of 2,000 fields.

## Known limits
- The app can't tell a replanting from a correction, so saving a later planting date clears all of that field's done marks.
- Pasted temperatures are never converted, and are taken to be in the board's unit unless a heading names the other. Days that were pasted wrongly have to be corrected one at a time.
- A paste is refused if its first heading has a digit in it, as "Date (UTC-6)" does.
- The advisers' lists don't mention missing days, though a field's own screen does.
- A done mark hides a tip that's moved to a later stage, or that the crop is reported to be behind. The mark can't be undone until the tip is due again.
- Moving a one-stage tip's start earlier stretches the tip, since its end stays.
- Reloading, or opening a field from "Where it applies", can drop an unsaved form, as it does for a new tip, a new crop or a change of a tip's crop. A notice quotes what was typed.
- "Undo harvest" doesn't ask first, and loses the harvest's date for good.
- A second report for a day erases the first one's note, with no warning.
- Advisers can't tell two farmers with one name apart, and no name can be corrected.
- Sending an invitation again can lower its role, since the form goes back to "farmer".
- If the first temperature is saved while an admin is choosing another unit, Settings locks on the wrong unit, and refuses every save until it's reloaded.
- Loading the sample ignores settings that were typed but not saved.
- A phone cuts off the figures in a crop's Base and Cap boxes.

## Changing it
The server is in src/, where state.stet, growth.stet and timing.stet are the files to read first. The page starts in site/src/app.stet, and share/ has the types that both sides use. AGENTS.md says where each job is done. A change has to pass these two commands, and needs `stet accept` too if it changes a saved type:

    stet prove --thorough
    stet test --thorough --scripts

The page uses Stet's look, data table, dialogs, menus, combobox, toasts, tooltips and icons. These parts were left out: the data table for the calendar and a crop's stages, which have one fixed order and nothing to filter; sortable, since stages are in the order of their totals; the range slider, since a tip's stages are chosen by name; and uploads, since temperatures are pasted as text. Stet has no part for charts.

## Putting it online
Stet's pages are experimental.

For a hosting service, run `stet release --verify --target x86_64-linux-gnu` and then `stet deploy docker`, which adds a Dockerfile and out/backup. Ship everything in out/, and give it these settings. `stet doc DEPLOY BACKUPS` has the rest.
- HOST=0.0.0.0 serves other machines, and PORT is 8080 by default. HOSTS lists the names that people call it by, separated by commas, such as notes.example.com or a router's nas.lan or nas.fritz.box. The server refuses any other, apart from an address or a local name such as localhost.
- STET_BEHIND_PROXY=https says that a proxy in front of it handles TLS. With no proxy, as on a local network, set it to `none`. Passwords and cookies then travel unencrypted.
- DATA is the folder that it saves in, which has to be on a disk that lasts. After the first start, set DATA_THERE=1, so that it won't start empty if that disk is missing. Back it up with `out/backup --from FOLDER --to NEW_FOLDER`, and never with cp.
- ADMIN_EMAIL and ADMIN_PASSWORD add an admin. Use an address that's yours, since its mail can reset the password. If no admin can sign in, a new address adds another.
- SMTP is the mail relay's HOST:PORT, and SMTP_LOGIN is user:password@HOST if it needs a login. MAIL_FROM is the sender's address, and SITE_URL is where a mail's links lead.
