// Two advisers change one tip or one crop at the same time.
import calls { Edit }
import test_tabs { BrowserTab, css }
import server/scenarios { TestClient }
import ../share/crop { Crop, Stage }
import ../share/temperature { Tenths }
import ../share/tip { Tip }
import ./account { signed_in }
import ./actions { catch_up, due_titles, move_tip, observe, post_tip }
import ./boards { Board, open_board }
import ./crops
import ./helpers { march, slow_corn }
import ./main { play }
import ./people { invited }
import ./tips

with scenarios, test_tabs

// If a colleague saves after the adviser has begun, the next Save is stopped so that they see that.
fn save_is_stopped(desk: BrowserTab) {
  desk.click("Save")
  expect desk.screen().contains("That wasn't saved, because this has changed")
}

// ## Tips

fn saved_stages(adviser: TestClient, id: Str) -> (Int, Int) {
  tip = adviser.send(Server.tips.one(id))
  (tip.first_stage, tip.last_stage)
}

test "a tip that a colleague has ended earlier stays that way when its first stage is changed" {
  play(() => {
    board = open_board()
    observe(board.bo, board.east, march(1), 2)
    id = post_tip(board.admin, "Herbicide", board.crop_id, 0, 3)
    desk = invited("vi", :adviser).0.open_tab("/tips/{id}")
    move_tip(board.admin, id, 0, 1)
    desk.type("From the start of", "Emerged")
    desk.click("Save")
    expect saved_stages(board.admin, id) == (1, 1)
    expect due_titles(board.bo) == ["Spray"]
  })
}

test "a tip that a colleague has extended stays that way when its first stage is changed" {
  play(() => {
    board = open_board()
    id = board.tip_ids[1]
    desk = invited("vi", :adviser).0.open_tab("/tips/{id}")
    move_tip(board.admin, id, 1, 3)
    desk.type("From the start of", "Planted")
    desk.click("Save")
    expect saved_stages(board.admin, id) == (0, 3)
  })
}

test "a last stage that only kept up with the first gives way to a colleague's later one" {
  play(() => {
    board = open_board()
    id = board.tip_ids[1]
    desk = invited("vi", :adviser).0.open_tab("/tips/{id}")
    desk.type("From the start of", "Three leaves")
    move_tip(board.admin, id, 1, 3)
    save_is_stopped(desk)
    expect not desk.is_visible("Keep mine")
    desk.click("Save")
    expect saved_stages(board.admin, id) == (2, 3)
  })
}

test "a colleague's last stage that the adviser has taken replaces the one that they picked" {
  play(() => {
    board = open_board()
    id = board.tip_ids[1]
    desk = invited("vi", :adviser).0.open_tab("/tips/{id}")
    desk.type("Until the end of", "Six leaves")
    move_tip(board.admin, id, 1, 2)
    save_is_stopped(desk)
    desk.click("Use theirs")
    desk.type("From the start of", "Planted")
    desk.click("Save")
    expect saved_stages(board.admin, id) == (0, 2)
  })
}

test "a tip's last stage keeps up with its first, whichever of them a colleague moved" {
  play(() => {
    board = open_board()
    id = post_tip(board.admin, "Herbicide", board.crop_id, 0, 3)
    desk = invited("vi", :adviser).0.open_tab("/tips/{id}")
    if each(true, false) {
      desk.type("From the start of", "Three leaves")
      move_tip(board.admin, id, 0, 1)
    } else {
      desk.type("Until the end of", "Emerged")
      move_tip(board.admin, id, 2, 3)
    }

    save_is_stopped(desk)
    if desk.is_visible("Use theirs") { desk.click("Use theirs") }
    desk.click("Save")
    expect saved_stages(board.admin, id) == (2, 2)
  })
}

test "a colleague's last stage is kept even if the page only hears of it from the refused save" {
  play(() => {
    board = open_board()
    id = board.tip_ids[1]
    desk = invited("vi", :adviser).0.open_tab("/tips/{id}")
    desk.type("From the start of", "Three leaves")
    desk.set_network(:late_request(2s))
    desk.click("Save")
    move_tip(board.admin, id, 1, 3)
    desk.set_network(:ok)
    expect saved_stages(board.admin, id) == (1, 3)
    desk.click(each("Keep mine", "Use theirs"))
    desk.click("Save")
    expect saved_stages(board.admin, id) == (2, 3)
  })
}

test "a colleague's changes to a tip's other boxes are kept when its stages are changed" {
  play(() => {
    board = open_board()
    id = board.tip_ids[1]
    desk = invited("vi", :adviser).0.open_tab("/tips/{id}")
    desk.type("From the start of", "Planted")
    was = board.admin.send(Server.tips.one(id))
    theirs = Tip { ..was, title: "Count the plants", topic: :scouting, body: "Walk ten rows." }
    _ = board.admin.send(Server.tips.update(id, Edit.of(was, theirs)))
    catch_up()
    save_is_stopped(desk)
    desk.click("Save")
    expect board.admin.send(Server.tips.one(id)) == Tip { ..theirs, first_stage: 0 }
  })
}

test "a tip that a colleague has moved twice is saved at the first press, with their stages" {
  play(() => {
    board = open_board()
    id = post_tip(board.admin, "Herbicide", board.crop_id, 0, 3)
    desk = invited("vi", :adviser).0.open_tab("/tips/{id}")
    move_tip(board.admin, id, 2, 3)
    move_tip(board.admin, id, 0, 1)
    desk.type("Title", "Weedkiller")
    desk.click("Save")
    expect board.admin.send(Server.tips.one(id)).title == "Weedkiller"
    expect saved_stages(board.admin, id) == (0, 1)
  })
}

const first_box = "From the start of"
const last_box = "Until the end of"

// A box, with anything that the form says or asks about it.
fn around(box: Str) -> Text {
  match box {
    "Crop name" => "form > .pair > :first-child"
    "Base (°F)" => ".pair > .pair > :first-child"
    "Cap (°F)" => ".pair > .pair > :last-child"
    else => "div:has(> label > [aria-label='{box}'], > [aria-label='{box}'])"
  }
}

fn answer_for(box: Str, answer: Str) -> Text { css("{around(box)} button", text: answer) }

table Answer | label: Str {
  keep_mine  | "Keep mine"
  use_theirs | "Use theirs"
}

type CornStage = Int where 0 <= it < 4

type TipStep =
  | pick_first(CornStage)
  | pick_last(CornStage)
  | colleague_moves(CornStage, CornStage)
  | save(Answer)

type TipSteps = List<TipStep> where it.size <= 8

// The stages that are saved, and those that the adviser has changed in their form.
data TipModel { saved: (Int, Int), own_first: Int? = none, own_last: Int? = none }

fn TipModel.stages(self) -> (Int, Int) {
  first = @own_first else @saved.0
  (first, max(first, @own_last else @saved.1))
}

// A box that shows what's saved holds no change, so it takes the colleague's.
fn TipModel.hear_of(edit self, moved: (Int, Int)) {
  (first, last) = @stages()
  if first == @saved.0 { @own_first = none }
  if last == @saved.1 and last != moved.1 { @own_last = none }
  @saved = moved
}

test "a tip ends where the adviser picked, or else where it's saved, and never before it starts" (
  steps: TipSteps,
) {
  set_time_limit(5m)
  play(() => {
    admin = signed_in("admin")
    id = post_tip(admin, "Scout", admin.send(Server.crops.add(slow_corn)), 1, 2)
    desk = admin.open_tab("/tips/{id}")
    var model = TipModel { saved: (1, 2) }
    for step in steps + [:save(:keep_mine), :save(:keep_mine)] {
      (first, last) = model.stages()
      match step {
        :pick_first(stage) => {
          if stage == first { continue }  // A browser sends nothing.
          desk.type(first_box, slow_corn.stages[stage].name)
          model.own_first = stage
        }
        :pick_last(offset) => {
          stage = min(first + offset, 3)  // An earlier one is refused, as src/tips.tests shows.
          if stage == last { continue }
          desk.type(last_box, slow_corn.stages[stage].name)
          model.own_last = stage
        }
        :colleague_moves(one, other) => {
          model.hear_of((min(one, other), max(one, other)))
          move_tip(admin, id, model.saved.0, model.saved.1)
        }
        :save(answer) => {
          desk.click("Save")
          if desk.address() == "/tips" {
            expect saved_stages(admin, id) == (first, last)
            return
          }

          expect saved_stages(admin, id) == model.saved
          if desk.count(answer_for(first_box, answer.label)) > 0 {
            expect model.own_first is not none
            desk.click(answer_for(first_box, answer.label))
            if answer is :use_theirs { model.own_first = none }
          }

          if desk.count(answer_for(last_box, answer.label)) > 0 {
            expect model.own_last is not none or first > model.saved.1
            desk.click(answer_for(last_box, answer.label))
            if answer is :use_theirs { model.own_last = none }
          }
        }
      }

      expect (desk.value(first_box), desk.value(last_box))
        == ("{model.stages().0}", "{model.stages().1}")
    }

    panic("the tip was never saved")
  })
}

// ## Crops

// A colleague types in these boxes of the crop's form, and saves.
fn correct_crop(adviser: TestClient, id: Str, entries: [(Str, Str)]) {
  desk = adviser.open_tab("/crops/{id}")
  for (box, text) in entries { desk.type(box, text) }
  desk.click("Save")
  expect desk.address() == "/crops"
  desk.close()
  catch_up()
}

fn Board.crop_form(self) -> BrowserTab { invited("vi", :adviser).0.open_tab("/crops/{@crop_id}") }
fn Board.stages(self) -> List<Stage> { @admin.send(Server.crops.one(@crop_id)).crop.stages }
fn Board.totals(self) -> List<Int> { @stages().map(it => Int(it.starts_at)) }

test "changes to different stages are both kept" {
  play(() => {
    board = open_board()
    desk = board.crop_form()
    desk.type("Signs of stage 4", "Six collars")
    correct_crop(board.admin, board.crop_id, [("Start of stage 3", "240")])
    save_is_stopped(desk)
    expect desk.value("Start of stage 3") == "240" and not desk.is_visible("Keep mine")
    desk.click("Save")
    expect board.totals() == [0, 100, 240, 600] and board.stages()[3].signs == "Six collars"
    expect due_titles(board.bo) == ["Spray"]
  })
}

test "changes that together put the totals out of order are refused, and what was typed stays" {
  play(() => {
    board = open_board()
    desk = board.crop_form()
    desk.type("Start of stage 2", "260")
    correct_crop(board.admin, board.crop_id, [("Start of stage 3", "240")])
    for _ in 0..2 {
      desk.click("Save")
      expect desk.has_text(css("form"), "each needs more warmth than the one before")
    }

    expect desk.value("Start of stage 2") == "260" and desk.value("Start of stage 3") == "240"
    expect board.totals() == [0, 100, 240, 600]
  })
}

test "a total that both changed shows the colleague's, and the answer settles that one alone" {
  (answer, total) = each((Answer.keep_mine, 280), (Answer.use_theirs, 240))
  play(() => {
    board = open_board()
    desk = board.crop_form()
    desk.type("Start of stage 3", "280")
    correct_crop(board.admin, board.crop_id, [
      ("Start of stage 3", "240"), ("Start of stage 4", "550"),
    ])
    save_is_stopped(desk)
    expect desk.screen().contains("This changed to “240” while you were editing.")
    desk.click(answer.label)
    desk.click("Save")
    expect board.totals() == [0, 100, total, 550]
  })
}

test "two totals that both changed can get different answers, and the colleague's cap is kept" {
  play(() => {
    board = open_board()
    desk = board.crop_form()
    desk.type("Start of stage 3", "280")
    desk.type("Start of stage 4", "650")
    correct_crop(board.admin, board.crop_id, [
      ("Start of stage 3", "240"), ("Start of stage 4", "550"), ("Cap (°F)", "84"),
    ])
    save_is_stopped(desk)
    desk.click(answer_for("Start of stage 3", "Keep mine"))
    desk.click(answer_for("Start of stage 4", "Use theirs"))
    desk.click("Save")
    expect board.totals() == [0, 100, 280, 550]
    expect board.admin.send(Server.crops.one(board.crop_id)).crop.cap == 84
  })
}

test "a description that both changed shows the colleague's, even if it's blank or long" {
  long = "Count the collars. ".repeat(10) + "Not leaves"
  (theirs, told) = each(("", "A colleague has cleared this."), (long, long))
  play(() => {
    board = open_board()
    desk = board.crop_form()
    correct_crop(board.admin, board.crop_id, [("Signs of stage 4", "Knee high")])
    desk.type("Signs of stage 4", "Six collars")
    correct_crop(board.admin, board.crop_id, [("Signs of stage 4", theirs)])
    save_is_stopped(desk)
    expect desk.has_text(css("form"), told)
    desk.click("Use theirs")
    expect desk.value("Signs of stage 4") == theirs and not desk.screen().contains("A colleague")
  })
}

// Each box of a three-stage crop, with what it starts with and two other entries. Some of the
// totals are out of order together.
const crop_boxes: List<(Text, List<Text>)> = [
  ("Start of stage 2", ["100", "160", "240"]),
  ("Start of stage 3", ["200", "140", "260"]),
  ("Signs of stage 1", ["", "Sown", "Drilled"]),
  ("Signs of stage 2", ["Shoots", "", "Spikes"]),
  ("Signs of stage 3", ["", "Dry", "Brown"]),
  ("Name of stage 1", ["Planted", "Sown", "Drilled"]),
  ("Name of stage 2", ["Emerged", "Up", "Ripe"]),
  ("Name of stage 3", ["Ripe", "Mature", "Dry"]),
  ("Crop name", ["Peas", "Beans", "Lentils"]),
  ("Base (°F)", ["40.5", "41.5", "42.5"]),
  ("Cap (°F)", ["80.5", "81.5", "82.5"]),
]

fn crop_of(entries: [Text]) -> Crop? {
  totals = [0, try entries[0].to_int(), try entries[1].to_int()]
  if totals[1] >= totals[2] { return none }
  Crop {
    name: entries[8],
    base: try Tenths.read(entries[9]),
    cap: try Tenths.read(entries[10]),
    stages: [0, 1, 2].map(i => Stage {
      name: entries[5 + i],
      starts_at: totals[i],
      signs: entries[2 + i],
    }),
  }
}

type BoxNumber = Int where 0 <= it < 11
type Entry = Int where 0 <= it < 3

// The adviser may type in a box, a colleague may then save it, and the adviser may press Save.
data CropStep { box: BoxNumber, own: Entry?, theirs: Entry?, save: Answer? }
type CropSteps = List<CropStep> where it.size <= 6

test "each box of a crop is saved as the adviser changed it, or else as it's saved now" (
  steps: CropSteps,
) {
  set_time_limit(5m)
  play(() => {
    admin = signed_in("admin")
    var saved = crop_boxes.map(it => it.1[0])
    var shown = copy saved
    var clashes = Set<Int>()
    id = admin.send(Server.crops.add(crop_of(saved) else panic("those are in order")))
    desk = admin.open_tab("/crops/{id}")
    finish = CropStep { box: 0, own: none, theirs: none, save: :keep_mine }
    for CropStep { box, own, theirs, save } in steps + [finish, finish] {
      (label, entries) = crop_boxes[box]
      if own is some(entry) {
        desk.type(label, entries[entry])
        shown[box] = entries[entry]
      }

      if theirs is some(entry) and entries[entry] != saved[box] {
        var wanted = copy saved
        wanted[box] = entries[entry]
        if crop_of(wanted) is not none {
          correct_crop(admin, id, [(label, entries[entry])])
          if shown[box] == saved[box] { shown[box] = entries[entry] } else { _ = clashes.add(box) }
          saved = wanted
        }
      }

      if save is some(answer) {
        desk.click("Save")
        if desk.address() == "/crops" {
          expect crop_of(shown) == admin.send(Server.crops.one(id)).crop
          expect clashes.all(it => shown[it] == saved[it])
          return
        }

        expect crop_of(saved) == admin.send(Server.crops.one(id)).crop
        for number, (asked, _) in crop_boxes {
          if desk.count(answer_for(asked, answer.label)) == 0 { continue }
          expect clashes.swap_remove(number)
          told = if saved[number] == "" { "cleared" } else { "“{saved[number]}”" }
          expect desk.has_text(css(around(asked)), told)
          desk.click(answer_for(asked, answer.label))
          if answer is :use_theirs { shown[number] = saved[number] }
        }
      }

      expect crop_boxes.map(it => desk.value(it.0)) == shown
    }

    expect crop_of(shown) is none
    expect desk.has_text(css("form"), "each needs more warmth than the one before")
  })
}
