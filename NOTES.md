# Notes

## Open questions
None.

## Rules that always hold

### Who may see and do what
| Person | May see | May do |
|-|-|-|
| Visitor | The sign-in form | Join, as a farmer |
| Farmer | Their own fields, the tips that are due or ahead in those, temperatures and crops | Add, change and delete their own fields, and report the stage that they see |
| Adviser | Also every tip, the fields that are shared, and the list of people | Also enter temperatures, set up crops, post, correct or delete any tip, and invite or disable farmers |
| Admin | The same | Also give roles, and set the district's name, time zone and unit |

- Nobody sees or does more than their row allows. Only a field's own farmer can change it, and not even an admin can.
- A field is private until its farmer shares it. While it's shared, advisers and admins can read it, with the tips that are due or ahead in it. Nobody else can see a field or tell that it's there, so a private one is in none of the advisers' lists or numbers, even if it's an adviser's own.
- Disabling someone leaves their fields out of the advisers' lists and numbers until they're enabled, and changes none of the fields. A shared one can still be read at its address.
- Each person has at most 2,000 fields, counting harvested ones.
- A tip carries the name of the adviser who last wrote it.

### Warmth and stages
- A field's stage is the last one whose total of warmth it has reached.
- A day without a temperature is reported as missing, and adds no warmth. Nothing is guessed, so the estimate can lag behind the crop.
- A cold day never takes warmth away.
- What a farmer saw overrides the estimate from that date onward. It restarts the count, from which the crop goes on growing, and changes nothing before that date.
- Nobody records a temperature or an observation for a day that hasn't come.
- A field's observations never go back a stage, or come before its planting date or after its harvest.
- The first stage has the planting date. Any other that has been reached has the date of its latest report as just begun, or else the last day on which the count reached it. A report that an earlier release saved for a day after the harvest dates nothing.
- Saved temperatures never change their unit, and none is saved from a paste whose headings name the unit that the board doesn't use.

### Tips and crops
- A tip appears when a field reaches its stage, and never after that stage has passed. Those that are about to expire come first.
- A correction can bring a tip back: a report that the crop is behind the estimate, or a corrected temperature, planting date, observation or crop. It never comes back for a stage that a saved observation shows the crop past.
- Once a field's planting date has been moved later, no tip is done in it until its farmer marks it again.
- No tip or observation ever loses its stage. So a saved crop can't be deleted, and can't gain or lose a stage, though its names and totals can be corrected.
- Saving a tip or a crop never undoes a colleague's change to a box that the adviser didn't change, except that a tip's last stage keeps up with its first. If a colleague saves after the adviser has begun, the adviser's next save is stopped once, and "Keep mine" or "Use theirs" settles each box that both changed. In a crop's form, such a box shows the colleague's value. If the changes together put the crop's totals out of order, the save is refused with the reason, and what was typed stays.

### Looking ahead, and where a tip applies
- If each counted day adds what was expected, a field reaches each stage on just the date that was given.
- Expected warmth never changes a field's stage, its warmth, its missing days or which tips are due.
- A tip is never coming up in a field where it's due or its stage has passed.
- A tip's three numbers are those of the rows that are listed for it, and no field is listed twice.
- A row agrees with that field's own screen about the tip, down to the days left or the date.

## Other rules

### Temperatures
- A board has one weather station, with one low and one high for each day. Any past date takes a temperature.
- A day adds the average of its low and its high, less the crop's base. Each of the two is first held between the base and the cap.
- The count begins on the day after planting. Today counts once it's entered, and isn't missing until it's over.
- A total is shown rounded down, and the warmth that's left rounded up.
- A Celsius board refuses a high above 60°, and refuses to add a crop, or to save any edit of one, with a cap above 60°. The crop's form says that it's too hot to be in °C, and keeps what was typed. A crop that was saved earlier with such a cap still serves its fields, and can be corrected, retired or offered again.
- One paste holds up to 100,000 bytes. Pasted days never replace a temperature, and one bad line refuses them all.
- A paste's first line that isn't empty may be headings, if the first of them has no digit in it and none begins with a number. Otherwise the paste is refused, as it is for headings on any later line, and the message quotes them. A line of only spaces or separators is skipped, but isn't empty.
- A heading names Celsius if it has "°C", "(C)" or "Celsius" in it, and Fahrenheit if it has "°F", "(F)" or "Fahrenheit", whatever the capitals. If a heading, or any cell of a line that can't be read, names the other unit, the message quotes that and names both units, and the pasted text stays.
- The Weather screen lists the months with gaps in the past year, from the first temperature on. A field lists the missing days since its planting or its latest observation.
- The Weather screen tells advisers how many of the 365 days after today have no history, if any, and that pasting past years improves the dates.

### Today's date
- "Today" is the date in the district's time zone. A new board is in UTC and Fahrenheit.
- If a change of time zone moves today back before an observation or a temperature, that still counts, and a harvest is given its date. Such a temperature can be corrected once its day has come.
- Such a change can make a field planned again after it has grown. A tip for the stage that it's at is then ahead, with the planting date, but one whose stage it has passed isn't.
- An open page follows a change as it's saved, and midnight within ten minutes.
- A field's dates are shown with their year, unless it's this one.

### Expected dates
- For a crop, a coming day is expected to add the average warmth of its history, which is the last ten times that its month and day came round before today. Years with no temperature are left out. February 29 uses February 28's.
- A day with no history is expected to add the recent pace. That's the average warmth of the past two weeks, leaving out days with no temperature. Both averages are rounded to a hundredth, up from halfway.
- The counted days are the first 365 from today on that come after the field's planting and its latest observation, and have no temperature. A stage that's ahead has the date on which its total is reached, starting from the field's present warmth and adding each counted day's expected warmth. If they don't reach it, it has no date.
- The days left, to a tip's expiry or to a stage, are the number of days that were counted. They're shown as days up to 21, as weeks up to 84, and otherwise as degree days.
- A field's list of stages gives the date of each that's ahead, as in "around Mar 9". A harvested field has no dates ahead. In a growing field, a stage with no date gives the degree days that are left.
- Wherever a date is shown, it's marked "at the recent pace" if any day that was counted for it had no history. In a field's list of stages, those four words stay on one line.

### Tips that are due or coming up
- A tip holds for one stage, or for several in a row. One that includes the last stage stays until the harvest.
- Due tips are ordered by their days left, and then by degree days. Those whose expiry has no date come after the rest, and tips that stay until the harvest come last. A tip that's due in several of a farmer's fields is shown once, in the place of the most urgent.
- A farmer can mark a tip done in each field. It stays done if the tip is edited, and goes when its stage has passed.
- A tip is ahead in a growing field of its crop until its first stage is reached. In a planned field all of its crop's tips are ahead, and in a harvested one none is. A tip that's marked done in a field isn't ahead there.
- Today has a "Coming up" section below the due tips. It has the tips that are ahead in the person's own fields, with a date at most 14 days after today. Each is shown once, in full, with a row and a date for each such field, and no Done button. Soonest come first, and ties go by title, whatever its capitals.
- A field's screen lists all the tips that are ahead in it, in the order of their first stages and then by title. One with no date names its stage instead. So a farmer may read all of a crop's tips, by adding a planned field of it.

### A tip's numbers and its list
- The Tips table has three numbers of shared fields for each tip, which are the same for every adviser. They can be sorted by, and the search ignores them. Due is where the tip is due and isn't marked done, and Done is where it's due and is. Coming up is where it's ahead with a date at most 14 days after today, planned fields included.
- A tip's screen lists those fields under "Where it applies", 25 to a page at first, or says that there are none. The list is for the tip as it's saved, and not as it's being edited, and what's typed stays when the list changes. A row has a link to the field, its farmer, and the tip's expiry, its date or "Done", worded as on Today.
- Due rows come first, in the order of due tips. Then come those that are coming up, soonest first, and then the done ones. Ties go by farmer and then by field name, whatever their capitals.

### Setting up crops and tips
- A crop has 2 to 20 stages, of which the first begins at 0, and no two crops share a name.
- Under "Add a crop", each separate press of a stage's ✕ removes that stage alone, and a double click counts as one press.
- A crop can be retired. Its fields go on, and no new field can have it.
- In a tip's form, the last stage is the one that the adviser picked there, or else the one that's saved now, and moves only to keep up with the first. "Use theirs" drops the pick, and so does a colleague's change while the box shows the saved stage. Choosing another crop clears both stages, and the last then follows the first until one is picked.
- The sample season can only be loaded by an admin, into a board with no temperatures or crops. It can't be unloaded.

### Fields and observations
- Advisers and admins can have fields too, under the same rules. "Shared by farmers" lists other people's shared fields while they're growing.
- A planting date can be up to two years ago, or up to a year ahead. No tip is due in a field before that date.
- While the date in a field's edit form is later than the saved one, the form says that saving will clear its done marks.
- A field's crop can't be changed while it has observations.
- Marking a field harvested stops its count on that day, and ends its tips. It can be undone.
- An observation says whether its stage has just begun, is about halfway or is nearly over. The count restarts 0%, 50% or 80% of the way through that stage, even if that sets it back, as with "just begun" after "nearly over".
- A second observation for a day replaces the first.
