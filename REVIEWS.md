# Reviews

## 2027-01-09, after "Show advisers where each tip applies"
Three bugs, of which only the first can give a farmer wrong advice. None is in what's proved. The examples start from `open_board` in src/reach.tests, where today is March 1, 2027.

### Bugs
**1. The tip form silently undoes a colleague's change to a tip's last stage.**
- Input: "Herbicide" runs from Planted to Six leaves, and Bo's East has been seen at Three leaves. Vi opens the tip. Another adviser ends it at Emerged and saves, so it leaves Bo's Today, and Vi's form now shows Planted to Emerged. Vi changes only "From the start of", to Emerged, and saves.
- Right: Emerged to Emerged. NOTES.md says that the last stage follows the first "unless the adviser has chosen a later one". Vi chose none, and Six leaves was neither saved nor on her screen.
- Seen: "Until the end of" jumps back to Six leaves, and the save goes through with no warning. Bo is told to use the herbicide again, after the stage at which it was meant to end.
- It also cuts a tip short. If the colleague extends a tip for Emerged alone to Six leaves, and Vi then moves its start to Planted, it's saved as Planted to Emerged.

**2. A report that sets a stage back doesn't become its date, if the stage had been reported as just begun before.**
- Input: Bo reports Emerged in East as just begun on February 14, nearly over on February 20, and just begun on February 25.
- Right: the list of stages has Emerged on Feb 25. NOTES.md says that "just begun" after "nearly over" "sets the count back, and becomes the stage's date". It does so without the first report.
- Seen: Emerged on Feb 14, though the count restarts from February 25.

**3. A paste is refused if its first heading has a digit in it.**
- Input: `Date (UTC-6),High,Low` and then `2026-05-01,78,55`. The same goes for `Date (ISO 8601)`.
- Right: one day is added. NOTES.md says that the first line may be headings "if none of them begins with a number", and `Date,Max (2 m),Min (2 m)` is accepted.
- Seen: nothing is added, and the message says that the headings "should be like “2027-05-14, 78, 55”".

### For the owner to decide
Each of these was seen, and none breaks a written rule.
- **A paste in the wrong unit is accepted, and is hard to take back.** A Fahrenheit board took 20 days of 27 and 16 under the headings `High (°C),Low (°C)`. Corn then had no warmth and no missing days, so nobody was warned. Pasting the right figures changes nothing, so each day has to be corrected by hand, and a paste can hold ten years.
- **The advisers' lists don't mention missing days.** With February 10 to 28 removed, "Where it applies" lists East under "Check seed depth" as "Expires in about 2 days", though the real weather took it past that stage on February 14. Neither that screen nor the advisers' list of fields says that 19 days are missing. The field's own screen does.
- **A done mark can hide a tip that's still to come.** Bo marks "Count the stand" done, and an adviser moves it to Three leaves. It's never coming up for him, and it arrives folded under Done. It also vanishes if he reports that the crop is back at Planted. He can't undo the mark until the tip is due again.
- **Moving a one-stage tip earlier stretches it.** Changing the start of "Spray" from Three leaves to Emerged gives Emerged to Three leaves, since the saved end counts as chosen. The form shows that, but a tip that was filed too late stays up too long unless the adviser notices.
- **Opening a field from "Where it applies" can drop an unsaved edit.** After a change of title and first stage, pressing East and then Back shows the saved tip, with the typed title quoted in a notice. A reload does the same, and also empties the forms for a new tip and a new crop.

### What was tried, and held
- The built server against a separate model, with 300 random fields, 60 tips, 20 stages and 11 years of patchy weather. All 1,871 rows of the tips' lists had the right status, days left, date and mark of the recent pace, and each tip's numbers added up to its rows.
- The largest input: 731 observations in one field, and 16,000 shared fields from eight strangers. The Tips table and a tip's list then took under 2 s each. One farmer's 2,000 fields got 37 MB of advice in 0.4 s, which wasn't opened in a browser.
- A visitor, a neighbor, an admin changing someone else's field, a repeated request, three pastes at once, 16 callers racing to the limit on fields, and a kill and restart.
- Thirty odd pastes, with decimal commas, quotes, a byte order mark, blank cells and repeated days.
- In the page: sorting numbers of two digits, a list that shrinks while on its second page, an adviser demoted, a farmer disabled and a tip deleted under open screens, a change of time zone that makes a field planned again, a report open at midnight, and markup and long names on a phone.
