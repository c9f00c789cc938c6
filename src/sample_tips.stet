// The sample season's advice. The numbers are stages of the crops in share/usual_crops.stet.
import ../share/crop { StageNumber }
import ../share/tip { Tip, Topic }

pub table SampleTip | is_for_corn: Bool | first: StageNumber | last: StageNumber | topic: Topic
    | title: Str {
  stand     | true  | 1 | 2 | :scouting  | "Count your stand"
  cutworm   | true  | 1 | 2 | :scouting  | "Look for cut plants"
  herbicide | true  | 2 | 2 | :weeds     | "Finish spraying before six leaves"
  nitrogen  | true  | 2 | 3 | :nutrients | "Side-dress nitrogen"
  tissue    | true  | 3 | 4 | :nutrients | "Send in a leaf sample"
  leaf_spot | true  | 4 | 6 | :disease   | "Check the lower leaves for gray leaf spot"
  irrigate  | true  | 5 | 6 | :water     | "Don't let it go thirsty"
  stalks    | true  | 8 | 9 | :harvest   | "Push-test the stalks"
  waterhemp | false | 1 | 2 | :weeds     | "Catch weeds while they're small"
  nodules   | false | 2 | 3 | :nutrients | "Dig a few plants and count nodules"
  aphids    | false | 3 | 5 | :scouting  | "Count aphids every week"
  moisture  | false | 7 | 7 | :harvest   | "Combine at 13 to 15% moisture"
}

table SampleTip.body(self) -> Str {
  :stand     => "Count the plants in a thousandth of an acre, in five places. There's still time to replant a thin patch."
  :cutworm   => "Black cutworms feed at night. Walk the low, weedy spots, and call us if 3 plants in 100 are cut."
  :herbicide => "Many herbicides can't go over the top once the stalk lengthens. Check your label's cutoff."
  :nitrogen  => "The crop is about to take up most of its nitrogen, and will soon be too tall to drive through."
  :tissue    => "Take the top leaf that has a collar from 20 plants, and send them in a paper bag."
  :leaf_spot => "Look for tan rectangles between the veins. What matters is keeping the ear leaf clean."
  :irrigate  => "A dry week around silking costs more yield than at any other time."
  :stalks    => "Push 20 stalks to arm's length. If more than two stay bent, harvest this field first."
  :waterhemp => "Waterhemp is hard to kill once it's taller than your finger is long."
  :nodules   => "Healthy nodules are pink inside. Call us if you find fewer than seven on a plant."
  :aphids    => "Turn over the new leaves on 20 plants. Act at 250 on each plant, if the number is rising."
  :moisture  => "Drier beans shatter at the header, so start when the stems are still a little tough."
}

pub fn SampleTip.for_crop(self, crop_id: Str) -> Tip {
  Tip {
    crop_id,
    first_stage: @first,
    last_stage: @last,
    topic: @topic,
    title: @title,
    body: @body(),
  }
}
