// A farmer's fields.
import icons { Icon }
import locale
import ../../src/fields
import ./layout { Shell }

view FieldsScreen() at "/fields" in Shell {
  live mine = await Server.fields.mine()

  <title>"Fields"</title>
  <header>
    <h1>"Your fields"</h1>
    <a class="button primary" href="/fields/new"><Icon name={icons.plus}/>"Add a field"</a>
  </header>
  if @mine.is_empty() {
    <p class="empty">"Add a field with its planting date, and its advice will follow."</p>
  }
  <ul class="list">
    for field in @mine {
      <li>
        <a href="/fields/{field.id}/edit">{field.name}</a>
        <small>"{field.crop_name}, planted {locale.date(field.planted_on)}"</small>
      </li>
    }
  </ul>
}
