# Notes

## Open questions
None.

## Rules that always hold

### Who may see and do what
| Person | May see | May do |
|-|-|-|
| Visitor | The sign-in form | Join, as a farmer |
| Farmer | Their own fields, the tips that apply to those now, temperatures and crops | Add, change and delete their own fields, and report the stage that they see |
| Adviser | Also every tip, the fields that are shared, and the list of people | Also enter temperatures, set up crops, post tips, and invite or disable farmers |
| Admin | The same | Also give roles, and set the district's name, time zone and unit |

- Only a field's own farmer can change it. Not even an admin can.
- Other farmers can't see a field, or tell that it's there.
- Advisers and admins see only the fields that are shared. A field is private until its farmer shares it.
- Disabling or enabling someone changes none of their fields, and never shows a field that isn't shared.
- Each person has at most 2,000 fields, counting harvested ones.
- Only advisers and admins change temperatures, crops and tips.
- A tip carries the name of the adviser who last wrote it.

### Stages and tips
- A field's stage is the last one whose total of warmth it has reached.
- What a farmer saw overrides the estimate from that date onward. It restarts the count, from which the crop goes on growing, and changes nothing before that date.
- A tip appears when a field reaches its stage, and never after that stage has passed.
- A correction can bring a tip back: a report that the crop is behind the estimate, or a corrected temperature, planting date, observation or crop. It never comes back for a stage that a saved observation shows the crop past.
- Once a field's planting date has been moved later, no tip is done in it until its farmer marks it again.
- The tips that are about to expire come first.
- A day without a temperature is reported as missing, and adds no warmth. Nothing is guessed, so the estimate can lag behind the crop.
- A cold day never takes warmth away.
- Nobody records a temperature or an observation for a day that hasn't come.
- A field's observations never go back a stage, or come before its planting date or after its harvest.
- Editing a crop never leaves a tip or an observation without its stage.
- Saved temperatures never change their unit.

## Other rules

### Warmth
- A board has one weather station, with one low and one high for each day.
- Any past date takes a temperature, since a station's history is worth having.
- A day adds the average of its low and its high, less the crop's base. Each of the two is first held between the base and the cap.
- The count begins on the day after planting. Today counts once it's entered, and isn't missing until it's over.
- "Today" is the date in the district's time zone. A new board is in UTC and Fahrenheit.
- A total is shown rounded down, and the warmth that's left rounded up.
- A Celsius board refuses a high above 60°.
- Pasted days never replace a temperature, and one bad line refuses them all. The first line may be headings, if none of them begins with a number.
- The Weather screen lists the months with gaps in the past year, from the first temperature on. A field lists the missing days since its planting or its latest observation.

### Crops and tips
- A crop has 2 to 20 stages, of which the first begins at 0, and no two crops share a name. Once it's saved, its names and totals can be corrected, but stages can't be added or removed.
- A Celsius board refuses to add a crop, or to save any edit of one, with a cap above 60°. The form says that it's too hot to be in °C, and keeps what was typed. A crop that already has such a cap doesn't stop the server from starting. Its fields go on, and it can be corrected, retired or offered again.
- A crop can be retired, but not deleted. Its fields go on, and no new field can have it.
- A tip holds for one stage, or for several in a row. One that includes the last stage stays until the harvest. In the form, its last stage follows its first, unless the adviser has chosen a later one.
- Any adviser can correct or delete any tip.
- Days left are worked out from the average warmth of the past two weeks, leaving out days with no temperature. Tips are ordered by those days, and then by degree days. A crop with no recent warmth comes after the rest, and tips that stay until the harvest come last.
- A tip that's due in several of a farmer's fields is shown once, in the place of the most urgent.
- A farmer can mark a tip done in each field. It stays done if the tip is edited, and goes when its stage has passed.

### Fields and observations
- A planting date can be up to two years ago, or up to a year ahead. A field gets no tips before that date.
- While the date in a field's edit form is later than the saved one, the form says that saving will clear its done marks.
- Advisers and admins can have fields too, under the same rules.
- While a person is disabled, their fields are left out of the advisers' list and its counts. Enabling them brings back those that are shared and growing, and an open page follows both changes. An adviser who has the address of a shared one can still read it.
- Marking a field harvested stops its count on that day, and ends its tips. It can be undone.
- An observation says whether its stage has just begun, is about halfway or is nearly over. The count restarts 0%, 50% or 80% of the way through that stage.
- If a change of time zone moves today back before an observation or a temperature, that still counts, and a harvest is given its date. Such a temperature can be corrected once its day has come.
- An observation may go back within its stage, as with "just begun" after "nearly over". That sets the count back, and becomes the stage's date.
- A second observation for a day replaces the first. One that would have the crop go back a stage is refused.
- A field's dates are shown with their year, unless it's this one.
- A field's crop can't be changed while it has observations.
- The sample season can only be loaded by an admin, into a board with no temperatures or crops. It can't be unloaded.
