# Notes

## Open questions
None.

## Rules that always hold

### Who may see and do what
| Person | May see | May do |
|-|-|-|
| Visitor | The sign-in form | Join, as a farmer |
| Farmer | Their own fields, the tips that are due or ahead in those, temperatures and crops | Add, change and delete their own fields, and report the stage that they see |
| Adviser | Also every tip, the fields that are shared, which of those each tip applies in, and the list of people | Also enter temperatures, set up crops, post tips, and invite or disable farmers |
| Admin | The same | Also give roles, and set the district's name, time zone and unit |

- Only a field's own farmer can change it. Not even an admin can.
- Other farmers can't see a field, or tell that it's there.
- Advisers and admins see only the fields that are shared. A field is private until its farmer shares it.
- Disabling or enabling someone changes none of their fields, and never shows a field that isn't shared.
- Each person has at most 2,000 fields, counting harvested ones.
- Only advisers and admins change temperatures, crops and tips.
- A tip carries the name of the adviser who last wrote it.
- Saving a tip or a crop never undoes a colleague's change to something that the adviser didn't change, except that a tip's last stage keeps up with its first.

### Stages and tips
- A field's stage is the last one whose total of warmth it has reached.
- What a farmer saw overrides the estimate from that date onward. It restarts the count, from which the crop goes on growing, and changes nothing before that date.
- A tip appears when a field reaches its stage, and never after that stage has passed.
- A correction can bring a tip back: a report that the crop is behind the estimate, or a corrected temperature, planting date, observation or crop. It never comes back for a stage that a saved observation shows the crop past.
- Once a field's planting date has been moved later, no tip is done in it until its farmer marks it again.
- The tips that are about to expire come first.
- A day without a temperature is reported as missing, and adds no warmth. Nothing is guessed, so the estimate can lag behind the crop.
- A cold day never takes warmth away.
- Nobody records a temperature or an observation for a day that hasn't come.
- A field's observations never go back a stage, or come before its planting date or after its harvest.
- A stage after the first that was reported as just begun has the date of the latest such report.
- Editing a crop never leaves a tip or an observation without its stage.
- Saved temperatures never change their unit.
- No temperature is saved from a paste whose headings name the unit that the board doesn't use.

### Looking ahead
- If each counted day adds what was expected, a field reaches each stage on just the date that was given.
- Expected warmth never changes a field's stage, its warmth, its missing days or which tips are due.
- A tip is never coming up in a field where it's due or its stage has passed.
- Only those who may open a field see what's ahead in it.

### Where a tip applies
- A tip's three numbers are those of the rows that are listed for it, and no field is listed twice.
- A row agrees with that field's own screen about the tip, down to the days left or the date.
- A field that isn't shared is in no tip's list, and in none of its numbers.

## Other rules

### Warmth
- A board has one weather station, with one low and one high for each day.
- Any past date takes a temperature, since a station's history is worth having.
- A day adds the average of its low and its high, less the crop's base. Each of the two is first held between the base and the cap.
- The count begins on the day after planting. Today counts once it's entered, and isn't missing until it's over.
- "Today" is the date in the district's time zone. A new board is in UTC and Fahrenheit.
- A total is shown rounded down, and the warmth that's left rounded up.
- A Celsius board refuses a high above 60°.
- One paste holds up to 100,000 bytes. Pasted days never replace a temperature, and one bad line refuses them all. The first line may be headings, if none of them begins with a number.
- A heading names Celsius if it has "°C", "(C)" or "Celsius" in it, and Fahrenheit if it has "°F", "(F)" or "Fahrenheit", whatever the capitals. If one names the other unit, the message quotes it and names both units, and the pasted text stays.
- The Weather screen lists the months with gaps in the past year, from the first temperature on. A field lists the missing days since its planting or its latest observation.
- The Weather screen tells advisers how many of the 365 days after today have no history, if any, and that pasting past years improves the dates.

### Expected dates
- For a crop, a coming day is expected to add the average warmth of its history, which is the last ten times that its month and day came round before today. Years with no temperature are left out. February 29 uses February 28's.
- A day with no history is expected to add the recent pace. That's the average warmth of the past two weeks, leaving out days with no temperature. Both averages are rounded to a hundredth, up from halfway.
- A stage's date is the day on which its total is reached, starting from the field's present warmth and adding each counted day's expected warmth. A stage beyond 365 counted days has no date.
- The counted days are those from today on that come after the field's planting and its latest observation, and have no temperature. So if a change of time zone leaves a later day with a temperature, that's already in the present warmth, and isn't counted again.
- The days left, to a tip's expiry or to a stage, are the number of days that were counted. They're shown as days up to 21, as weeks up to 84, and otherwise as degree days.
- A field's list of stages gives the date of each that's ahead, as in "around Mar 9". A planned field's first stage has its planting date, and a harvested field has no dates ahead. In a growing field, a stage with no date gives the degree days that are left.
- Wherever a date is shown, it's marked "at the recent pace" if any day that was counted for it had no history. The days left aren't marked. In a field's list of stages, those four words stay on one line.

### Coming up
- A tip is ahead in a growing field of its crop until its first stage is reached. In a planned field all of its crop's tips are ahead, and in a harvested one none is. A tip that's marked done in a field isn't ahead there.
- A change of time zone can make a field planned again after it has grown. A tip whose stage it has passed still isn't ahead, and one for the stage that it's at has the planting date.
- Today has a "Coming up" section below the due tips. It has the tips that are ahead in the person's own fields, with a date at most 14 days after today. Each is shown once, in full, with a row and a date for each such field, and no Done button. Soonest come first, and ties go by title, whatever its capitals.
- A field's screen lists all the tips that are ahead in it, in the order of their first stages and then by title. One with no date names its stage instead. So a farmer may read all of a crop's tips, by adding a planned field of it.
- An open page follows a new temperature, observation, planting date, crop or tip as it's saved, and midnight within ten minutes.

### Crops and tips
- A crop has 2 to 20 stages, of which the first begins at 0, and no two crops share a name. Once it's saved, its names and totals can be corrected, but stages can't be added or removed.
- Under "Add a crop", a double click on a stage's ✕ removes that stage alone. Two separate presses remove two.
- A Celsius board refuses to add a crop, or to save any edit of one, with a cap above 60°. The form says that it's too hot to be in °C, and keeps what was typed. A crop that already has such a cap doesn't stop the server from starting. Its fields go on, and it can be corrected, retired or offered again.
- If a colleague saves a crop while an adviser is editing it, the adviser's next save is stopped once, and changes to different boxes are both kept. A box that both changed shows the colleague's value, and "Keep mine" or "Use theirs" settles that box alone. If the changes together put the totals out of order, the save is refused with the reason, and what was typed stays.
- A crop can be retired, but not deleted. Its fields go on, and no new field can have it.
- A tip holds for one stage, or for several in a row. One that includes the last stage stays until the harvest.
- In a tip's form, the last stage is the one that the adviser picked there, or else the one that's saved now, and moves only to keep up with the first. "Use theirs" drops the pick, and so does a colleague's change while the box shows the saved stage. Choosing another crop clears both stages, and the last then follows the first until one is picked.
- Any adviser can correct or delete any tip.
- Due tips are ordered by their days left, and then by degree days. Those whose expiry has no date come after the rest, and tips that stay until the harvest come last.
- A tip that's due in several of a farmer's fields is shown once, in the place of the most urgent.
- A farmer can mark a tip done in each field. It stays done if the tip is edited, and goes when its stage has passed.

### A tip's numbers and its list
- The Tips table has three numbers of fields for each tip, which can be sorted by, and which its search ignores. Due is where the tip is due and isn't marked done, and Done is where it's due and is. Coming up is where it's ahead with a date at most 14 days after today, planned fields included.
- They count the shared fields of people who aren't disabled. That goes for an adviser's own too, so their private ones are left out, and every adviser sees the same numbers.
- A saved tip's screen lists those fields under "Where it applies", 25 to a page at first, or says that there are none. A row has a link to the field, its farmer, and the tip's expiry, its date or "Done", worded as on Today.
- Due rows come first, ordered as on Today by days left and then by degree days. Then come those that are coming up, soonest first, and then the done ones. Ties go by farmer and then by field name, whatever their capitals.
- The list is for the tip as it's saved, and not as it's being edited. It and the numbers follow changes while they're open, and what's typed stays.

### Fields and observations
- A planting date can be up to two years ago, or up to a year ahead. No tip is due in a field before that date.
- While the date in a field's edit form is later than the saved one, the form says that saving will clear its done marks.
- Advisers and admins can have fields too, under the same rules.
- While a person is disabled, their fields are left out of the advisers' list and its counts. Enabling them brings back those that are shared and growing, and an open page follows both changes. An adviser who has the address of a shared one can still read it.
- Marking a field harvested stops its count on that day, and ends its tips. It can be undone.
- An observation says whether its stage has just begun, is about halfway or is nearly over. The count restarts 0%, 50% or 80% of the way through that stage.
- If a change of time zone moves today back before an observation or a temperature, that still counts, and a harvest is given its date. Such a temperature can be corrected once its day has come.
- An observation may go back within its stage, as with "just begun" after "nearly over". That sets the count back.
- A stage with no report as just begun is dated by the last time that the count reached it, and the first stage always has the planting date. A report that an earlier release saved for a day after the harvest dates nothing.
- A second observation for a day replaces the first. One that would have the crop go back a stage is refused.
- A field's dates are shown with their year, unless it's this one.
- A field's crop can't be changed while it has observations.
- The sample season can only be loaded by an admin, into a board with no temperatures or crops. It can't be unloaded.
