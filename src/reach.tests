// Where each tip applies, on a board whose dates can be worked out by hand.
import tasks
import test_tabs { BrowserTab, css }
import server/scenarios { move_clock, wait }
import ../share/observation { Observation }
import ./account { joined }
import ./actions {
  catch_up, enter, move_planting, move_tip, observe, plant, plant_shared, set_shared,
}
import ./advice
import ./boards { Board, Farm, open_board, open_farm, tip_titles }
import ./crops
import ./fields
import ./helpers { february, march }
import ./main { play }
import ./observations
import ./people { invited }
import ./reach
import ./tips

with scenarios, test_tabs

fn Board.table(self) -> BrowserTab { @admin.open_tab("/tips") }
fn Board.screen(self, stage: Int) -> BrowserTab { @admin.open_tab("/tips/{@tip_ids[stage]}") }

fn Board.mark_east_done(self) { @bo.send(Server.advice.set_done(@east, @tip_ids[1], true)) }

// Each tip's Due, Done and Coming up.
fn numbers(table: BrowserTab) -> List<Text> {
  table.texts(css("tbody td:nth-child(n + 6)")).chunks(3).map(cells => cells.join(", "))
}

// Each listed field, with its farmer and the tip's status there.
fn rows(screen: BrowserTab) -> List<Text> {
  screen.texts(css("tbody td")).chunks(3).map(cells => cells.join(" | "))
}

fn names(screen: BrowserTab) -> List<Text> { screen.texts(css(".row-link")) }

const nowhere = "No shared field has this tip due, or coming up in the next two weeks."

test "each tip has its three numbers" {
  play(() => {
    table = open_board().table()
    expect table.texts(css("th"))[5..] == ["Due", "Done", "Coming up"]
    expect table.texts(css(".row-link")) == tip_titles
    expect numbers(table) == ["1, 0, 0", "2, 0, 1", "0, 0, 3", "0, 0, 0"]
  })
}

test "a tip's screen lists its fields, and each row opens its own" {
  play(() => {
    board = open_board()
    (stand, side_dress) = (board.screen(1), board.screen(3))
    expect stand.is_visible("Where it applies") and not stand.is_visible(nowhere)
    expect rows(stand) == [
      "East | bo | Expires in about 3 days",
      "North | ann | Expires in about 8 days",
      "South | ann | Due around Mar 4",
    ]

    expect stand.texts(css("tbody .danger")) == ["Expires in about 3 days"]
    expect rows(board.screen(2)) == [
      "East | bo | Due around Mar 4",
      "North | ann | Due around Mar 9",
      "South | ann | Due around Mar 14",
    ]

    expect side_dress.is_visible(nowhere) and rows(side_dress).is_empty()
    expect not board.admin.open_tab("/tips/new").is_visible("Where it applies")

    stand.click("East")
    expect stand.address() == "/fields/{board.east}" and stand.texts(css("h1")) == ["East"]
  })
}

test "the table sorts by each number, and its search ignores them" {
  play(() => {
    board = open_board()
    board.ann.send(Server.advice.set_done(board.south, board.tip_ids[0], true))
    table = board.table()
    for (column, highest) in [
      ("Due", tip_titles[1]),
      ("Done", tip_titles[0]),
      ("Coming up", tip_titles[2]),
    ] {
      table.click(css("th button", text: column))
      expect table.texts(css(".row-link")).last() == highest
      table.click(css("th button", text: column))
      expect table.texts(css(".row-link")).first() == highest
    }

    table.type(css("input[type=search]"), "3")
    catch_up()
    expect table.count(css(".row-link")) == 0
  })
}

test "a tip that's marked done counts as done until its stage has passed" {
  play(() => {
    board = open_board()
    (table, side_dress) = (board.table(), board.screen(3))
    board.mark_east_done()
    catch_up()
    expect numbers(table)[1] == "1, 1, 1"
    expect names(board.screen(1)) == ["North", "South", "East"]

    seen = Observation { day: march(1), stage: 2, progress: :halfway }
    board.bo.send(Server.observations.report(board.east, board.crop_id, seen))
    catch_up()
    expect numbers(table) == ["1, 0, 0", "1, 0, 1", "1, 0, 2", "0, 0, 1"]
    expect rows(side_dress) == ["East | bo | Due around Mar 9"]
  })
}

test "a planned field counts, if the tip's date is at most 14 days off" {
  play(() => {
    board = open_board()
    table = board.table()
    move_planting(board.ann, board.south, march(10))
    catch_up()
    expect numbers(table) == ["0, 0, 1", "2, 0, 1", "0, 0, 2", "0, 0, 0"]
    expect rows(board.screen(1))[2] == "South | ann | Due around Mar 15"

    move_planting(board.ann, board.south, march(11))
    catch_up()
    expect numbers(table)[1] == "2, 0, 0"
  })
}

test "a harvested field is left out, and so is a disabled farmer's until they're enabled" {
  play(() => {
    board = open_board()
    (table, spray) = (board.table(), board.screen(2))
    board.ann.send(Server.fields.set_harvested(board.north, true))
    catch_up()
    expect numbers(table)[1..3] == ["1, 0, 1", "0, 0, 2"]

    board.admin.send(Server.people.set_disabled(board.bo_id, true))
    catch_up()
    expect numbers(table)[1..3] == ["0, 0, 1", "0, 0, 1"] and names(spray) == ["South"]

    board.admin.send(Server.people.set_disabled(board.bo_id, false))
    catch_up()
    expect numbers(table)[1..3] == ["1, 0, 1", "0, 0, 2"] and names(spray) == ["East", "South"]
  })
}

test "fields move on as each day is entered" {
  play(() => {
    board = open_board()
    table = board.table()
    for day in 2..=4 {
      move_clock(24h)
      enter(board.admin, march(day), 60, 80)
    }

    catch_up()
    expect numbers(table) == ["0, 0, 0", "2, 0, 0", "1, 0, 2", "0, 0, 0"]
    expect names(board.screen(1)) == ["North", "South"]
  })
}

test "a field only counts while it's shared, even if it's the adviser's own" {
  play(() => {
    board = open_board()
    (table, spray) = (board.table(), board.screen(2))
    plot = plant(board.admin, "Plot", board.crop_id, february(14))
    set_shared(board.bo, board.east, false)
    catch_up()
    expect numbers(table)[1..3] == ["1, 0, 1", "0, 0, 2"] and names(spray) == ["North", "South"]

    set_shared(board.admin, plot, true)
    catch_up()
    expect numbers(table)[1..3] == ["2, 0, 1", "0, 0, 3"]
    expect names(spray) == ["Plot", "North", "South"]
    expect numbers(invited("vi", :adviser).0.open_tab("/tips")) == numbers(table)
  })
}

test "an adviser's own shared field is in a tip's list, but not under “Shared by farmers”" {
  play(() => {
    board = open_board()
    _ = plant_shared(board.admin, "Plot", board.crop_id, february(14))
    (vi, _) = invited("vi", :adviser)
    expect names(board.admin.open_tab("/fields")).sorted() == ["East", "North", "South"]
    expect names(vi.open_tab("/fields")).sorted() == ["East", "North", "Plot", "South"]
    for adviser in [board.admin, vi] {
      expect names(adviser.open_tab("/tips/{board.tip_ids[1]}"))
        == ["East", "Plot", "North", "South"]
    }
  })
}

test "a retired crop's tips are still due, coming up and counted" {
  play(() => {
    board = open_board()
    board.admin.send(Server.crops.set_retired(board.crop_id, true))
    today = board.bo.open_tab("/")
    expect today.texts(css(".to-do h3, .to-do .badge"))
      == ["Count the stand", "Expires in about 3 days"]
    expect today.texts(css(".upcoming h3, .upcoming .when")) == ["Spray", "Due around Mar 4"]
    expect numbers(board.table())[1] == "2, 0, 1"
  })
}

test "a done tip that's moved to a later stage isn't coming up, and is done when that comes" {
  play(() => {
    board = open_board()
    board.mark_east_done()
    (id, table) = (board.tip_ids[1], board.table())
    move_tip(board.admin, id, 2, 2)
    expect board.bo.open_tab("/").texts(css(".upcoming h3")) == ["Spray"]
    row = table.texts(css(".row-link")).find("Count the stand") else panic("it isn't listed")
    expect numbers(table)[row] == "0, 0, 2"

    observe(board.bo, board.east, march(1), 2)
    catch_up()
    expect numbers(table)[row] == "0, 1, 2"
    expect rows(board.screen(1))
      == ["North | ann | Due around Mar 9", "South | ann | Due around Mar 14", "East | bo | Done"]
  })
}

test "the numbers and the list are in view on a phone, whichever way it's held" {
  play(() => {
    board = open_board()
    _ = plant_shared(board.ann, "W".repeat(60), board.crop_id, february(14))
    for (tab, count) in [(board.table(), 4 * 8), (board.screen(1), 4 * 3)] {
      for (width, height) in [(320, 700), (390, 844), (844, 390)] {
        tab.resize(width, height)
        cells = tab.bounding_boxes(css("tbody td"))
        expect cells.size == count
        expect cells.all(it => it.width > 0 and it.x + it.width <= F64(width))
      }
    }
  })
}

test "the list follows a change, and leaves an edit to the tip alone" {
  play(() => {
    board = open_board()
    stand = board.screen(1)
    stand.type("Title", "Count the plants")
    stand.type("Until the end of", "Six leaves")
    stand.focus("Title")
    board.mark_east_done()
    catch_up()
    expect rows(stand) == [
      "North | ann | Expires in about 8 days",
      "South | ann | Due around Mar 4",
      "East | bo | Done",
    ]

    expect stand.value("Title") == "Count the plants" and stand.is_focused("Title")

    stand.click("Save")
    stand.click("Count the plants")
    expect rows(stand)[0] == "North | ann | Until harvest"
  })
}

test "the list looks ahead again at midnight, and leaves an edit alone" {
  set_time_limit(2m)
  play(() => {
    board = open_board()
    move_planting(board.ann, board.south, march(11))
    stand = board.screen(1)
    stand.type("Title", "Count the plants")
    expect names(stand) == ["East", "North"]

    move_clock(15h)
    wait(11m)
    expect rows(stand)[2..] == ["South | ann | Due around Mar 16"]
    expect stand.value("Title") == "Count the plants"
  })
}

test "a field is counted and listed once, while its farmer and others are changing things" {
  play(() => {
    board = open_board()
    tip_id = board.tip_ids[1]
    simulate(only: [], () => {
      changes = [
        board.bo.new_call(Server.advice.set_done(board.east, tip_id, true)),
        board.ann.new_call(Server.advice.set_done(board.north, tip_id, true)),
      ]

      _ = tasks.map_index(4, i => match i {
        0 | 1 => expect changes[i].send().status() == 200
        2 => {
          Counts { due, done, coming_up } = board.admin.send(Server.tips.list())[1].counts
          expect due + done == 2 and coming_up == 1
        }
        else => {
          listed = board.admin.send(Server.reach.of_tip(tip_id))
          expect listed.map(it => it.name).sorted() == ["East", "North", "South"]
        }
      })
    })

    expect board.admin.send(Server.tips.list())[1].counts == Counts { done: 2, coming_up: 1 }
  })
}

test "a date with no history is marked, as it is on Today" {
  play(() => {
    Farm { admin, ann, crop_id, tip_ids, .. } = open_farm(history: :no_years)
    _ = plant_shared(ann, "East", crop_id, february(4))
    expect rows(admin.open_tab("/tips/{tip_ids[2]}"))
      == ["East | ann | Due around Mar 6, at the recent pace"]
  })
}

test "ties go by farmer and then by field, whatever their capitals" {
  play(() => {
    board = open_board()
    (cy, crop_id, tip_id) = (joined("Cy"), board.crop_id, board.tip_ids[1])
    for (farmer, name) in [(cy, "Ash"), (board.ann, "Yew"), (board.ann, "elm")] {
      _ = plant_shared(farmer, "{name} due", crop_id, february(14))
      _ = plant_shared(farmer, "{name} soon", crop_id, february(24))
    }

    // How long a done tip has left makes no difference.
    for (farmer, name, day) in [(cy, "Ash", 5), (board.ann, "Yew", 6), (board.ann, "elm", 7)] {
      id = plant_shared(farmer, "{name} done", crop_id, february(day))
      farmer.send(Server.advice.set_done(id, tip_id, true))
    }

    // This has 8 days left too, but it's no tie, since it has 160 degree days to go and not 150.
    _ = plant_shared(board.ann, "Alder", crop_id, february(15))
    sent = board.admin.send(Server.reach.of_tip(tip_id)).map(it => it.name)
    expect sent[..6] == ["East", "elm due", "North", "Yew due", "Ash due", "Alder"]
    expect sent[6..10] == ["elm soon", "South", "Yew soon", "Ash soon"]
    expect sent[10..] == ["elm done", "Yew done", "Ash done"]
  })
}

test "a long list is paged, and keeps its page through a change" {
  play(() => {
    board = open_board()
    for number in 10..40 {
      _ = plant_shared(board.ann, "Plot {number}", board.crop_id, february(14))
    }

    stand = board.screen(1)
    expect rows(stand).size == 25 and stand.is_visible("1–25 of 33")
    stand.type("Title", "Count the plants")
    stand.click("Next page")
    expect names(stand)[..1] == ["Plot 33"] and names(stand)[7..] == ["South"]

    board.mark_east_done()
    catch_up()
    expect names(stand)[..1] == ["Plot 34"] and names(stand)[6..] == ["South", "East"]
    expect stand.value("Title") == "Count the plants"
  })
}

test "a farmer is refused a tip's list, and a tip that's gone has none" {
  play(() => {
    board = open_board()
    expect board.ann.send(Server.reach.of_tip(board.tip_ids[1])) fails e and e.kind is :forbidden
    expect board.admin.send(Server.reach.of_tip("gone")) fails e and e.kind is :not_found
  })
}
