// A field at a glance.
import locale
import time { Date }
import ../../src/standings { Standing }
import ./plant { Plant }
import ./wording { how_long, list_of_days, short_date }

pub view FieldCard(field: Standing, today: Date) {
  <li class="card field-card">
    <Plant stage={field.stage} stage_count={field.stage_count}/>
    <div class="summary">
      <h3><a href="/fields/{field.id}">{field.name}</a></h3>
      <small>{planting_of(field)}</small>
      <p class="stage">{stage_of(field, today)}</p>
      <StageBar field={field}/>
      if field.next is some(next) {
        <small class="next">"{next.name} in {how_long(next.countdown)}"</small>
      }
      if field.status is :growing and not field.missing.is_empty() {
        <span class="badge warning">"{field.missing.size.with_noun("day", "days")} missing"</span>
      }
    </div>
  </li>
}

pub fn planting_of(field: Standing) -> Text {
  verb = if field.status is :planned { "to be planted" } else { "planted" }
  "{field.crop_name}, {verb} {locale.date(field.planted_on)}"
}

pub fn stage_of(field: Standing, today: Date) -> Text {
  if field.harvested_on is some(day) { return "Harvested {short_date(day, today)}" }
  if field.status is :planned { "Not planted yet" } else { field.stage_name }
}

view StageBar(field: Standing) {
  <div class="bar" aria-hidden="true">
    for number in 0..field.stage_count {
      <span class.reached={field.status is not :planned and number <= field.stage}></span>
    }
  </div>
}

pub view MissingNotice(days: List<Date>, today: Date) {
  if not days.is_empty() {
    <div class="alert warning">
      <p>
        <strong>"No temperature for {list_of_days(days, today)}."</strong>
        " A missing day adds no warmth, so a crop may be further along than this shows."
      </p>
    </div>
  }
}
