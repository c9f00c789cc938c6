# Reviews

## 2027-01-09, after "Show advisers where each tip applies"
Three bugs, of which only the first can give a farmer wrong advice. None is in what's proved. The examples start from `open_board` in src/reach.tests, where today is March 1, 2027.

### Bugs
**1. The tip form silently undoes a colleague's change to a tip's last stage.**
- Input: "Herbicide" runs from Planted to Six leaves, and Bo's East has been seen at Three leaves. Vi opens the tip. Another adviser ends it at Emerged and saves, so it leaves Bo's Today, and Vi's form now shows Planted to Emerged. Vi changes only "From the start of", to Emerged, and saves.
- Right: Emerged to Emerged. NOTES.md says that the last stage follows the first "unless the adviser has chosen a later one". Vi chose none, and Six leaves was neither saved nor on her screen.
- Seen: "Until the end of" jumps back to Six leaves, and the save goes through with no warning. Bo is told to use the herbicide again, after the stage at which it was meant to end.
- It also cuts a tip short. If the colleague extends a tip for Emerged alone to Six leaves, and Vi then moves its start to Planted, it's saved as Planted to Emerged.

**2. A report that sets a stage back doesn't become its date, if the stage had been reported as just begun before.**
- Input: Bo reports Emerged in East as just begun on February 14, nearly over on February 20, and just begun on February 25.
- Right: the list of stages has Emerged on Feb 25. NOTES.md says that "just begun" after "nearly over" "sets the count back, and becomes the stage's date". It does so without the first report.
- Seen: Emerged on Feb 14, though the count restarts from February 25.

**3. A paste is refused if its first heading has a digit in it.**
- Input: `Date (UTC-6),High,Low` and then `2026-05-01,78,55`. The same goes for `Date (ISO 8601)`.
- Right: one day is added. NOTES.md says that the first line may be headings "if none of them begins with a number", and `Date,Max (2 m),Min (2 m)` is accepted.
- Seen: nothing is added, and the message says that the headings "should be like “2027-05-14, 78, 55”".

### For the owner to decide
Each of these was seen, and none breaks a written rule.
- **A paste in the wrong unit is accepted, and is hard to take back.** A Fahrenheit board took 20 days of 27 and 16 under the headings `High (°C),Low (°C)`. Corn then had no warmth and no missing days, so nobody was warned. Pasting the right figures changes nothing, so each day has to be corrected by hand, and a paste can hold ten years.
- **The advisers' lists don't mention missing days.** With February 10 to 28 removed, "Where it applies" lists East under "Check seed depth" as "Expires in about 2 days", though the real weather took it past that stage on February 14. Neither that screen nor the advisers' list of fields says that 19 days are missing. The field's own screen does.
- **A done mark can hide a tip that's still to come.** Bo marks "Count the stand" done, and an adviser moves it to Three leaves. It's never coming up for him, and it arrives folded under Done. It also vanishes if he reports that the crop is back at Planted. He can't undo the mark until the tip is due again.
- **Moving a one-stage tip earlier stretches it.** Changing the start of "Spray" from Three leaves to Emerged gives Emerged to Three leaves, since the saved end counts as chosen. The form shows that, but a tip that was filed too late stays up too long unless the adviser notices.
- **Opening a field from "Where it applies" can drop an unsaved edit.** After a change of title and first stage, pressing East and then Back shows the saved tip, with the typed title quoted in a notice. A reload does the same, and also empties the forms for a new tip and a new crop.

### What was tried, and held
- The built server against a separate model, with 300 random fields, 60 tips, 20 stages and 11 years of patchy weather. All 1,871 rows of the tips' lists had the right status, days left, date and mark of the recent pace, and each tip's numbers added up to its rows.
- The largest input: 731 observations in one field, and 16,000 shared fields from eight strangers. The Tips table and a tip's list then took under 2 s each. One farmer's 2,000 fields got 37 MB of advice in 0.4 s, which wasn't opened in a browser.
- A visitor, a neighbor, an admin changing someone else's field, a repeated request, three pastes at once, 16 callers racing to the limit on fields, and a kill and restart.
- Thirty odd pastes, with decimal commas, quotes, a byte order mark, blank cells and repeated days.
- In the page: sorting numbers of two digits, a list that shrinks while on its second page, an adviser demoted, a farmer disabled and a tip deleted under open screens, a change of time zone that makes a field planned again, a report open at midnight, and markup and long names on a phone.

## 2027-01-09, a second look
The code is the same as in the review above, so its findings still stand. This one looked at crops, settings, accounts, harvests and running the server. It found two small bugs, both in the page, and none in what's proved.

### Bugs
**1. A double click on a stage's ✕ removes two stages, and a saved crop can't get one back.**
- Input: under "Add a crop", press Corn, and double-click the ✕ of Three leaves (V3). Then press "Add crop". This was in Chromium, with the clicks 100 ms apart and again at 250 ms.
- Right: only Three leaves goes, since that's the one that the adviser pressed. The page ignores the second half of a double click on Done and on "Undo harvest".
- Seen: Six leaves (V6) goes too, with no message, and the crop is saved with eight stages. Unless the adviser notices before saving, no tip or observation can ever name Six leaves in that crop, since stages can't be added later.

**2. Settings can show the wrong unit as fixed, and then refuses every save.**
- Input: on a new board, the admin types a district name and picks Celsius. Before they save, an adviser enters the first temperature. The admin presses Save.
- Right: the unit is now fixed as Fahrenheit, so the locked box shows Fahrenheit, and the name can still be saved.
- Seen: the box is locked on Celsius, above "This is fixed once the first temperature or crop has been saved". Each Save is refused with "The unit can't be changed…", and the admin can't pick Fahrenheit again. A reload frees the form, and drops the typed name, which is quoted in a notice.

### For the owner to decide
Each of these was seen, and none breaks a written rule. Only the first changes the advice that a farmer gets. The examples start from `open_board` in src/reach.tests, unless they need a new board.
- **"Keep mine" in a crop's form undoes a colleague's correction that was never shown.** Vi types a description for Six leaves, while a colleague corrects Three leaves from 300 to 240, which moves Bo's East on to "Spray". Her save is stopped with "Stages: This changed while you were editing", but her form still has 300, and doesn't say what changed. "Keep mine" saves 300 again, so Bo loses "Spray" and gets "Count the stand" back. The form for a temperature does show the colleague's figure.
- **One press of "Undo harvest" loses the harvest's date for good.** It doesn't ask first, and no date can be typed. East was harvested on March 1 with 250. Undoing that on March 11 and marking it again gave March 11 and 430, with Three leaves reached on March 4, after the real harvest.
- **A second report for a day erases the first one's note.** Bo reports Emerged with "Cutworm in the wet end", and then reports again to change "halfway" to "nearly over". The form opens blank and doesn't say that it will replace anything, and the note is gone.
- **Advisers can't tell two farmers with one name apart, and no name can be corrected.** A second person joined as "ann" and shared a North. "Where it applies", the advisers' list and the field's screen give only the name, so there's no telling whom to call. Nobody can change a name once its account is in use, so the first admin's tips are always signed "Admin".
- **Loading the sample ignores the settings that are typed just above it.** The admin of a new board picks Celsius and Europe/Berlin, and presses "Load a sample season" without saving. Both are dropped with no notice, and the board is fixed in Fahrenheit.
- **Sending an invitation again can lower its role.** The form goes back to "farmer" each time, so inviting an adviser again with just their name and address makes them a farmer. The list of people shows that, but nothing asks.

### What was tried, and held
- Accounts: joining with an invited or a taken address, a short password or an expired code, an adviser inviting an invited admin again, a disabled person's link, two admins removing each other at once, and an old session and an old link after a change of password.
- Privacy: a second farmer signing in on a browser that had unsaved notes, an old edit form saved after sharing was turned off elsewhere, and a session that ends under an open report.
- Running it: restarts with ADMIN_EMAIL set to a farmer's address and to a new one, a second server on the same data, and a journal that's cut short, damaged or missing. An open page caught up after 25 minutes without the server, and after 25 offline.
- The largest input, in Chromium: Today opened in about 3 s with 2,000 fields and 10,000 rows of advice, and Done took under 1 s. With 2,000 tips and 52 crops, the Tips table's query took 0.1 s.
- In the page: two advisers on one day's temperature, a tip moved to another crop during an edit, decimal commas typed as temperatures, blank names, odd time zones, months from the year 0 to 9999, five browser languages, and 480 random steps.
- README.md's `stet release` passed. Its `--verify` and `stet deploy docker` need tools that weren't installed, so those and out/backup weren't tried.
