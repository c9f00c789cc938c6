# Notes

## Open questions
The brief is silent on these. Each has the answer that the app gives today.

- **May advisers see a farmer's fields?** The brief only rules out other farmers. A field is private unless its farmer shares it, and then advisers and admins can read it, but not change it.
- **What follows an observation?** The count of warmth starts again from the stage that was seen, and the crop goes on growing from there. The field isn't frozen at that stage.
- **What is a missing day worth?** No warmth. Nothing is guessed, so the estimate can lag behind the crop, and a tip can stay up for longer than it should. The field names the days and says so.
- **Can a tip come back?** Yes, if the estimate was wrong: when a farmer reports an earlier stage than was estimated, or a temperature, a planting date or a stage's total is corrected. It never comes back for a stage that the farmer has reported seeing the crop past.
- **Is there more than one weather station?** No. A board serves one district, with one low and one high for each day.

## Rules that always hold

### Who may see and do what
| Person | May see | May do |
|-|-|-|
| Visitor | The sign-in form | Join, as a farmer |
| Farmer | Their own fields, the tips that apply to those now, temperatures and crops | Add, change and delete their own fields, and report the stage that they see |
| Adviser | Also every tip, the fields that are shared, and the list of people | Also enter temperatures, set up crops, post tips, and invite or disable farmers |
| Admin | The same | Also give roles, and set the district's name, time zone and unit |

- Only a field's own farmer can change it. Not even an admin can.
- Other farmers can't see a field, or tell that it's there.
- Only advisers and admins change temperatures, crops and tips.
- A tip carries the name of the adviser who last wrote it.

### Stages and tips
- A field's stage is the last one whose total of warmth it has reached.
- What a farmer saw overrides the estimate from that date onward. It changes nothing before that date.
- A tip appears when a field reaches its stage, and never after that stage has passed.
- The tips that are about to expire come first.
- A day without a temperature is reported as missing, and adds no warmth.
- A cold day never takes warmth away.
- Nobody records a temperature or an observation for a day that hasn't come.
- A field's observations never go backward, or come before its planting date.
- Editing a crop never leaves a tip or an observation without its stage.
- Saved temperatures never change their unit.
