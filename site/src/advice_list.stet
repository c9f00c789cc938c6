// The tips that are due. One that's due in several fields is shown once, with a row for each.
import icons { Icon }
import ../../src/advice
import ../../src/posted_tips { PostedTip }
import ../../src/timing { Advice }
import ./tip_parts { ExpiryBadge, TipText, TopicIcon, is_urgent }

data Group { key id: Text, posted: PostedTip, rows: List<Advice> }

// Each tip takes the place of its most urgent field, since that's the first to be met.
fn grouped(all: [Advice]) -> List<Group> {
  var groups = Map<Text, Group>()
  for row in all {
    groups.get_or_insert(row.posted.id, Group {
      id: row.posted.id,
      posted: row.posted,
      rows: [],
    }).rows.push(row)
  }

  groups.values()
}

pub view AdviceList(all: List<Advice>, may_change: Bool) {
  live to_do = all.filter(row => not row.is_done)
  live done = all.filter(row => row.is_done)

  if @to_do.is_empty() {
    <p class="empty">"Nothing to do right now. A tip appears when a field reaches its stage."</p>
  }
  <ol class="tips to-do">
    for group in grouped(@to_do) { <TipCard group={group} may_change={may_change}/> }
  </ol>
  if not @done.is_empty() {
    <details>
      <summary>"Done ({@done.size})"</summary>
      <ol class="tips done">
        for group in grouped(@done) { <TipCard group={group} may_change={may_change}/> }
      </ol>
    </details>
  }
}

view TipCard(group: Group, may_change: Bool) {
  <li class="card tip" class.urgent={group.rows.any(row => is_urgent(row.expires_in, row.is_done))}>
    <span class="topic"><TopicIcon topic={group.posted.tip.topic}/></span>
    <TipText posted={group.posted}/>
    <ul>
      for row in group.rows key row.field_id { <FieldRow row={row} may_change={may_change}/> }
    </ul>
  </li>
}

view FieldRow(row: Advice, may_change: Bool) {
  live verb = if row.is_done { "Undo" } else { "Done" }

  <li class="row">
    <div class="row">
      <a href="/fields/{row.field_id}">{row.field_name}</a>
      <ExpiryBadge expires_in={row.expires_in} is_done={row.is_done}/>
    </div>
    if may_change {
      <button
        class="small end"
        aria-label="{@verb}: {row.posted.tip.title} in {row.field_name}"
        on.click={await Server.advice.set_done(row.field_id, row.posted.id, not row.is_done)}
      >
        if not row.is_done { <Icon name={icons.check}/> }
        {@verb}
      </button>
    }
  </li>
}
