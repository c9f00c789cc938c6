// The parts of a tip that several lists draw, so that they all word it alike.
import icons { Icon }
import ../../share/tip { Topic }
import ../../src/outlook { Countdown }
import ../../src/posted_tips { PostedTip }
import ./wording { how_long }

pub view TipText(posted: PostedTip) {
  <hgroup>
    <h3>{posted.tip.title}</h3>
    <small>"{posted.tip.topic.label} · {posted.author}"</small>
  </hgroup>
  if not posted.tip.body.is_blank() { <p class="prose">{posted.tip.body}</p> }
}

pub view TopicIcon(topic: Topic) {
  match topic {
    :scouting => <Icon name={icons.bug}/>
    :weeds => <Icon name={icons.shovel}/>
    :disease => <Icon name={icons.microscope}/>
    :nutrients => <Icon name={icons.flask_conical}/>
    :water => <Icon name={icons.droplets}/>
    :harvest => <Icon name={icons.tractor}/>
    :general => <Icon name={icons.lightbulb}/>
  }
}

// A tip that has this many days left, or fewer, stands out until it's done.
const urgent_days = 3

pub fn is_urgent(expires_in: Countdown?, is_done: Bool) -> Bool {
  not is_done and expires_in?.days is some(days) and days <= urgent_days
}

// How long a tip that's due will last.
pub view ExpiryBadge(expires_in: Countdown?, is_done: Bool = false) {
  <span class="badge" class.danger={is_urgent(expires_in, is_done)}>
    {if expires_in is some(left) { "Expires in {how_long(left)}" } else { "Until harvest" }}
  </span>
}
