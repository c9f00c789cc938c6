# Notes

## Open questions
The brief is silent on these. Each has the answer that the app gives today.

- **May advisers see a farmer's fields?** The brief only rules out other farmers. A field is private unless its farmer shares it, and then advisers and admins can read it, but not change it.
- **What follows an observation?** The count of warmth starts again from the stage that was seen, and the crop goes on growing from there. The field isn't frozen at that stage.
- **What is a missing day worth?** No warmth. Nothing is guessed, so the estimate can lag behind the crop, and a tip can stay up for longer than it should. The field names the days and says so.
- **Can a tip come back?** Yes, if the estimate was wrong: when a farmer reports that the crop is behind it, or a temperature, a planting date, an observation or a crop's figures are corrected. It never comes back for a stage that a saved observation shows the crop past.
- **Should a replanted field start afresh?** It doesn't. Moving a planting date is taken as a correction, so tips that were marked done stay done, and a farmer who replants has to undo them or add a new field. The alternative is to clear the marks when the date moves.
- **May a report go back within a stage?** Yes. "Just begun" is accepted after "nearly over" of the same stage. It sets the count back, keeps that stage's tips up for longer, and becomes the stage's date. The alternative is to refuse it, as an earlier stage is.
- **How many fields can one person have?** 2,000, counting harvested ones. Anyone can join, so without a limit one account could bury the advisers' list. Someone with many addresses still can.
- **What becomes of a disabled farmer's shared fields?** They stay in the advisers' list, and nobody can remove them. The alternative is to hide them, which would also clear away a stranger's.
- **Should unlikely figures be refused?** A Celsius board takes a crop with a base of 50°, which then never grows, and any past date takes a temperature, even in a mistyped year. The alternative is a limit on each.
- **Is there more than one weather station?** No. A board serves one district, with one low and one high for each day.

## Rules that always hold

### Who may see and do what
| Person | May see | May do |
|-|-|-|
| Visitor | The sign-in form | Join, as a farmer |
| Farmer | Their own fields, the tips that apply to those now, temperatures and crops | Add, change and delete their own fields, and report the stage that they see |
| Adviser | Also every tip, the fields that are shared, and the list of people | Also enter temperatures, set up crops, post tips, and invite or disable farmers |
| Admin | The same | Also give roles, and set the district's name, time zone and unit |

- Only a field's own farmer can change it. Not even an admin can.
- Other farmers can't see a field, or tell that it's there.
- Only advisers and admins change temperatures, crops and tips.
- A tip carries the name of the adviser who last wrote it.

### Stages and tips
- A field's stage is the last one whose total of warmth it has reached.
- What a farmer saw overrides the estimate from that date onward. It changes nothing before that date.
- A tip appears when a field reaches its stage, and never after that stage has passed.
- The tips that are about to expire come first.
- A day without a temperature is reported as missing, and adds no warmth.
- A cold day never takes warmth away.
- Nobody records a temperature or an observation for a day that hasn't come.
- A field's observations never go back a stage, or come before its planting date or after its harvest.
- Editing a crop never leaves a tip or an observation without its stage.
- Saved temperatures never change their unit.

## Other rules

### Warmth
- A day adds the average of its low and its high, less the crop's base. Each of the two is first held between the base and the cap.
- The count begins on the day after planting. Today counts once it's entered, and isn't missing until it's over.
- "Today" is the date in the district's time zone. A new board is in UTC and Fahrenheit.
- A total is shown rounded down, and the warmth that's left rounded up.
- A Celsius board refuses a high above 60°.
- Pasted days never replace a temperature, and one bad line refuses them all. The first line may be headings, if none of them begins with a number.
- The Weather screen lists the months with gaps in the past year, from the first temperature on. A field lists the missing days since its planting or its latest observation.

### Crops and tips
- A crop has 2 to 20 stages, of which the first begins at 0, and no two crops share a name. Once it's saved, its names and totals can be corrected, but stages can't be added or removed.
- A crop can be retired, but not deleted. Its fields go on, and no new field can have it.
- A tip holds for one stage, or for several in a row. One that includes the last stage stays until the harvest. In the form, its last stage follows its first, unless the adviser has chosen a later one.
- Any adviser can correct or delete any tip.
- Days left are worked out from the average warmth of the past two weeks, leaving out days with no temperature. Tips are ordered by those days, and then by degree days. A crop with no recent warmth comes after the rest, and tips that stay until the harvest come last.
- A tip that's due in several of a farmer's fields is shown once, in the place of the most urgent.
- A farmer can mark a tip done in each field. It stays done if the tip is edited, and goes when its stage has passed.

### Fields and observations
- A planting date can be up to two years ago, or up to a year ahead. A field gets no tips before that date.
- Advisers and admins can have fields too, under the same rules.
- Marking a field harvested stops its count on that day, and ends its tips. It can be undone.
- An observation says whether its stage has just begun, is about halfway or is nearly over. The count restarts 0%, 50% or 80% of the way through that stage.
- If a change of time zone moves today back before an observation or a temperature, that still counts, and a harvest is given its date. Such a temperature can be corrected once its day has come.
- A second observation for a day replaces the first. One that would have the crop go back a stage is refused.
- A field's dates are shown with their year, unless it's this one.
- A field's crop can't be changed while it has observations.
- The sample season can only be loaded by an admin, into a board with no temperatures or crops. It can't be unloaded.
