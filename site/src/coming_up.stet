// The tips that aren't due yet. They can't be marked done.
import time { Date }
import ../../src/posted_tips { PostedTip }
import ../../src/upcoming { TipAhead, Upcoming }
import ./tip_parts { TipText, TopicIcon }
import ./wording { due_around }

// What's expected soon in any of a person's fields.
pub view ComingUp(all: List<Upcoming>, today: Date) {
  <h2>"Coming up"</h2>
  if all.is_empty() {
    <p class="muted">"No tips are expected in the next two weeks."</p>
  }
  <ol class="coming-up">
    for soon in all key soon.posted.id {
      <UpcomingCard posted={soon.posted}>
        <ul>
          for row in soon.rows {
            <li class="row">
              <a href="/fields/{row.field_id}">{row.field_name}</a>
              <span class="when">{due_around(row.date, today)}</span>
            </li>
          }
        </ul>
      </UpcomingCard>
    }
  </ol>
}

// All that's ahead in one field.
pub view TipsAhead(all: List<TipAhead>, today: Date) {
  <h2>"Coming up"</h2>
  if all.is_empty() { <p class="muted">"No tips are ahead in this field."</p> }
  <ol class="coming-up">
    for ahead in all key ahead.posted.id {
      <UpcomingCard posted={ahead.posted}>
        <p class="when">
          if ahead.date is some(date) {
            {due_around(date, today)}
          } else {
            "Due at {ahead.stage_name}"
          }
        </p>
      </UpcomingCard>
    }
  </ol>
}

view UpcomingCard(posted: PostedTip, children: view()) {
  <li class="upcoming">
    <span class="muted"><TopicIcon topic={posted.tip.topic}/></span>
    <div class="stack">
      <TipText posted={posted}/>
      children()
    </div>
  </li>
}
