// Two advisers change one tip or one crop at the same time.
import calls { Edit }
import test_tabs { BrowserTab }
import server/scenarios { TestClient }
import ../share/tip { Tip }
import ./advice
import ./helpers { march }
import ./main { play }
import ./observations { observe }
import ./people { invited }
import ./reach { Board, catch_up, open_board }
import ./tips { post_tip }

with scenarios, test_tabs

// If a colleague saves after the adviser has begun, the next Save is stopped so that they see that.
fn save_is_stopped(desk: BrowserTab) {
  desk.click("Save")
  expect desk.screen().contains("That wasn't saved, because this has changed")
}

fn due_for_bo(board: Board) -> List<Text> {
  board.bo.send(Server.advice.mine()).map(it => it.posted.tip.title)
}

// ## Tips

fn move_tip(adviser: TestClient, id: Str, first_stage: Int, last_stage: Int) {
  was = adviser.send(Server.tips.one(id))
  _ = adviser.send(Server.tips.update(id, Edit.of(was, Tip { ..was, first_stage, last_stage })))
  catch_up()
}

fn saved_stages(adviser: TestClient, id: Str) -> (Int, Int) {
  tip = adviser.send(Server.tips.one(id))
  (tip.first_stage, tip.last_stage)
}

test "a tip that a colleague has ended earlier stays that way when its first stage is changed" {
  play(() => {
    board = open_board()
    observe(board.bo, board.east, march(1), 2)
    id = post_tip(board.admin, "Herbicide", board.crop_id, 0, 3)
    desk = invited("vi", :adviser).0.open_tab("/tips/{id}")
    move_tip(board.admin, id, 0, 1)
    desk.type("From the start of", "Emerged")
    desk.click("Save")
    expect saved_stages(board.admin, id) == (1, 1)
    expect due_for_bo(board) == ["Spray"]
  })
}

test "a tip that a colleague has extended stays that way when its first stage is changed" {
  play(() => {
    board = open_board()
    id = board.tip_ids[1]
    desk = invited("vi", :adviser).0.open_tab("/tips/{id}")
    move_tip(board.admin, id, 1, 3)
    desk.type("From the start of", "Planted")
    desk.click("Save")
    expect saved_stages(board.admin, id) == (0, 3)
  })
}

test "a last stage that only kept up with the first gives way to a colleague's later one" {
  play(() => {
    board = open_board()
    id = board.tip_ids[1]
    desk = invited("vi", :adviser).0.open_tab("/tips/{id}")
    desk.type("From the start of", "Three leaves")
    move_tip(board.admin, id, 1, 3)
    save_is_stopped(desk)
    expect not desk.is_visible("Keep mine")
    desk.click("Save")
    expect saved_stages(board.admin, id) == (2, 3)
  })
}
