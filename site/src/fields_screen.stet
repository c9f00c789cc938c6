// A farmer's fields.
import icons { Icon }
import ../../src/account
import ../../src/standings
import ./field_card { FieldCard }
import ./layout { Shell }
import ./shared_fields_table { SharedFieldsTable }

view FieldsScreen() at "/fields" in Shell {
  live me = await Server.account.me()
  live mine = await Server.standings.mine()

  <title>"Fields"</title>
  <header>
    <h1>"Your fields"</h1>
    <a class="button primary" href="/fields/new"><Icon name={icons.plus}/>"Add a field"</a>
  </header>
  if @mine.is_empty() {
    <p class="empty">"Add a field with its planting date, and its advice will follow."</p>
  }
  <ul class="cards">
    for field in @mine { <FieldCard field={field} today={@me.today}/> }
  </ul>
  if @me.is_adviser {
    <section><h2>"Shared by farmers"</h2><SharedFieldsTable/></section>
  }
}
