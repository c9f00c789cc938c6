// Where each tip applies, on a board whose dates can be worked out by hand.
import calls { Edit }
import test_tabs { BrowserTab, css }
import server/scenarios { TestClient, move_clock, wait }
import ../share/observation { Observation }
import ./account { joined, signed_in }
import ./advice
import ./crops
import ./fields { FieldDetails, plant }
import ./helpers { date, february, march }
import ./look_ahead { corn }
import ./main { play }
import ./observations
import ./people { invited }
import ./shared_fields { set_shared }
import ./tips { post_tip }
import ./weather { enter, fill }

with scenarios, test_tabs

// `tip_ids` has the one tip of each stage.
data Board {
  admin: TestClient,
  ann: TestClient,
  bo: TestClient,
  bo_id: Text,
  crop_id: Text,
  tip_ids: List<Text>,
  north: Text,
  south: Text,
  east: Text,
}

const titles: List<Text> = ["Check seed depth", "Count the stand", "Spray", "Side-dress"]

fn share(farmer: TestClient, name: Str, crop_id: Str, planted_on: Date) -> Text {
  farmer.send(Server.fields.add(FieldDetails { name, crop_id, planted_on, is_shared: true }))
}

// North has 150, South 50 and East 250. A day in March or April is expected to add 20.
fn open_board() -> Board {
  (admin, ann, (bo, bo_id)) = (signed_in("admin"), joined("ann"), invited("bo"))
  fill(admin, february(1), march(1), 50, 70)
  fill(admin, date(2026, 3, 1), date(2026, 4, 30), 60, 80)
  crop_id = admin.send(Server.crops.add(corn))
  Board {
    admin,
    ann,
    bo,
    bo_id,
    crop_id,
    tip_ids: [0, 1, 2, 3].map(stage => post_tip(admin, titles[stage], crop_id, stage, stage)),
    north: share(ann, "North", crop_id, february(14)),
    south: share(ann, "South", crop_id, february(24)),
    east: share(bo, "East", crop_id, february(4)),
  }
}

fn Board.table(self) -> BrowserTab { @admin.open_tab("/tips") }

fn Board.mark_east_done(self) { @bo.send(Server.advice.set_done(@east, @tip_ids[1], true)) }

fn Board.move_south(self, planted_on: Date) {
  was = @ann.send(Server.fields.details(@south))
  _ = @ann.send(Server.fields.update(@south, Edit.of(was, FieldDetails { ..was, planted_on })))
}

// Lets an open page hear of a change.
fn catch_up() { wait(5s) }

// Each tip's Due, Done and Coming up.
fn numbers(table: BrowserTab) -> List<Text> {
  table.texts(css("tbody td:nth-child(n + 6)")).chunks(3).map(cells => cells.join(", "))
}

test "each tip has its three numbers" {
  play(() => {
    table = open_board().table()
    expect table.texts(css("th"))[5..] == ["Due", "Done", "Coming up"]
    expect table.texts(css(".row-link")) == titles
    expect numbers(table) == ["1, 0, 0", "2, 0, 1", "0, 0, 3", "0, 0, 0"]
  })
}

test "the table sorts by each number, and its search ignores them" {
  play(() => {
    board = open_board()
    board.ann.send(Server.advice.set_done(board.south, board.tip_ids[0], true))
    table = board.table()
    for (column, highest) in [("Due", titles[1]), ("Done", titles[0]), ("Coming up", titles[2])] {
      table.click(css("th button", text: column))
      expect table.texts(css(".row-link")).last() == highest
      table.click(css("th button", text: column))
      expect table.texts(css(".row-link")).first() == highest
    }

    table.type(css("input[type=search]"), "3")
    catch_up()
    expect table.count(css(".row-link")) == 0
  })
}

test "a tip that's marked done counts as done until its stage has passed" {
  play(() => {
    board = open_board()
    table = board.table()
    board.mark_east_done()
    catch_up()
    expect numbers(table)[1] == "1, 1, 1"

    seen = Observation { day: march(1), stage: 2, progress: :halfway }
    board.bo.send(Server.observations.report(board.east, board.crop_id, seen))
    catch_up()
    expect numbers(table) == ["1, 0, 0", "1, 0, 1", "1, 0, 2", "0, 0, 1"]
  })
}

test "a planned field counts, if the tip's date is at most 14 days off" {
  play(() => {
    board = open_board()
    table = board.table()
    board.move_south(march(10))
    catch_up()
    expect numbers(table) == ["0, 0, 1", "2, 0, 1", "0, 0, 2", "0, 0, 0"]

    board.move_south(march(11))
    catch_up()
    expect numbers(table)[1] == "2, 0, 0"
  })
}

test "a harvested field is left out, and so is a disabled farmer's until they're enabled" {
  play(() => {
    board = open_board()
    table = board.table()
    board.ann.send(Server.fields.set_harvested(board.north, true))
    catch_up()
    expect numbers(table)[1..3] == ["1, 0, 1", "0, 0, 2"]

    board.admin.send(Server.people.set_disabled(board.bo_id, true))
    catch_up()
    expect numbers(table)[1..3] == ["0, 0, 1", "0, 0, 1"]

    board.admin.send(Server.people.set_disabled(board.bo_id, false))
    catch_up()
    expect numbers(table)[1..3] == ["1, 0, 1", "0, 0, 2"]
  })
}

test "fields move on as each day is entered" {
  play(() => {
    board = open_board()
    table = board.table()
    for day in 2..=4 {
      move_clock(24h)
      enter(board.admin, march(day), 60, 80)
    }

    catch_up()
    expect numbers(table) == ["0, 0, 0", "2, 0, 0", "1, 0, 2", "0, 0, 0"]
  })
}

test "a field only counts while it's shared, even if it's the adviser's own" {
  play(() => {
    board = open_board()
    table = board.table()
    plot = plant(board.admin, "Plot", board.crop_id, february(14))
    set_shared(board.bo, board.east, false)
    catch_up()
    expect numbers(table)[1..3] == ["1, 0, 1", "0, 0, 2"]

    set_shared(board.admin, plot, true)
    catch_up()
    expect numbers(table)[1..3] == ["2, 0, 1", "0, 0, 3"]
    expect numbers(invited("vi", :adviser).0.open_tab("/tips")) == numbers(table)
  })
}

test "the numbers are in view on a phone, whichever way it's held" {
  play(() => {
    table = open_board().table()
    for (width, height) in [(320, 700), (390, 844), (844, 390)] {
      table.resize(width, height)
      cells = table.bounding_boxes(css("tbody td"))
      expect cells.size == 4 * 8 and cells.all(it => it.width > 0 and it.x + it.width <= F64(width))
    }
  })
}
