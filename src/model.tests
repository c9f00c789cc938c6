// Runs generated steps on the server and on a plain model of NOTES.md, which shares no code with
// it. The proofs start from the saved rows and from today's date, so this is what checks that each
// request saves the right rows, and that today is right.
import calls { Edit, Seen }
import time { Date }
import server/scenarios { Reply, TestClient, kill, start, wait }
import ../share/crop { Crop }
import ../share/observation { Observation, Progress }
import ../share/temperature { Reading, Tenths }
import ../share/tip { Tip }
import ./account { joined, signed_in }
import ./actions { configure, plant, post_tip }
import ./advice
import ./crops
import ./fields { FieldDetails }
import ./helpers { march, quick_corn }
import ./main { play }
import ./observations
import ./outlook { Countdown, ExpectedDate }
import ./people { id_of }
import ./reach { Counts, TipStatus }
import ./season
import ./shared_fields
import ./standings
import ./tips
import ./upcoming
import ./weather

// ## The model
// Its days are numbered from March 1, and its warmth is in hundredths of a degree day.

data Sighting { stage: Int, progress: Progress }

data Plot {
  id: Text,
  name: Text,
  farmer: Int,
  crop: Int,
  planted: Int,
  seen: Map<Int, Sighting> = Map(),
  harvested: Int? = none,
  is_shared: Bool = false,
  done: Set<Text> = Set(),
}

data Hint { id: Text, crop: Int, first: Int, last: Int }

data Board {
  today: Int = 0,
  weather: Map<Int, (Int, Int)> = Map(),  // the low and the high, in tenths
  plots: List<Plot> = [],
  hints: List<Hint> = [],
}

const bases = [500, 300]
const cap = 860
const totals = [0, 5_000, 15_000, 30_000, 50_000]

fn date(day: Int) -> Date { march(1).plus_days(day) else panic("that's near March") }

fn Board.gain(self, crop: Int, day: Int) -> Int {
  (low, high) = @weather.get(day) else return 0
  5 * (low.clamp(bases[crop], cap) + high.clamp(bases[crop], cap) - 2 * bases[crop])
}

fn Board.last_day(self, plot: Plot) -> Int {
  plot.harvested else max(@today, (plot.seen.keys() + @weather.keys()).max() else @today)
}

// Lives through the season a day at a time, and gives its warmth and its missing days.
fn Board.grow(self, plot: Plot) -> (Int, List<Date>) {
  var warmth = 0, missing = List<Date>()
  for day in plot.planted..=@last_day(plot) {
    if plot.seen.get(day) is some(seen) {
      length = (totals.get(seen.stage + 1) else totals[seen.stage]) - totals[seen.stage]
      warmth = totals[seen.stage] + length * [0, 5, 8][Int(seen.progress)] / 10
      missing.clear()
    } else if day > plot.planted {
      warmth += @gain(plot.crop, day)
      if day < @today and not @weather.has(day) { missing.push(date(day)) }
    }
  }

  (warmth, missing)
}

fn stage_of(warmth: Int) -> Int { totals.count(total => total <= warmth) - 1 }

// A stage is dated by its latest report as just begun, or else by when it was last reached.
fn Board.reached_on(self, plot: Plot, stage: Int) -> Int {
  if stage == 0 { return plot.planted }
  begun = Sighting { stage, progress: :just_begun }
  if plot.seen.keys().filter(day => plot.seen.get(day) == begun).max() is some(day) { return day }
  var day = @last_day(plot)
  while day > plot.planted and stage_of(@grow(Plot { ..plot, harvested: day - 1 }).0) >= stage {
    day -= 1
  }

  day
}

fn Board.is_growing(self, plot: Plot) -> Bool { plot.harvested is none and plot.planted <= @today }

fn Board.average(self, crop: Int, days: [Int]) -> Int {
  if days.is_empty() { return 0 }
  (2 * days.sum(day => @gain(crop, day)) + days.size) / (2 * days.size)
}

fn Board.pace(self, crop: Int) -> Int {
  @average(crop, @weather.keys().filter(day => @today - 14 < day <= @today))
}

// Those of the last ten times that a day's month and day came round that have a temperature.
fn Board.history(self, day: Int) -> List<Int> {
  var (month, day_of_month) = (date(day).month, date(day).day)
  if (month, day_of_month) == (2, 29) { day_of_month = 28 }
  var times = List<Int>()
  for year in reverse 2000..=date(@today).year {
    past = time.days_between(date(0), helpers.date(year, month, day_of_month))
    if past < @today and times.size < 10 { times.push(past) }
  }

  times.filter(past => @weather.has(past))
}

// The day on which a field is expected to reach a stage, how many days were counted for that, and
// whether any of them had no history.
data Reaching { day: Int, counted: Int, is_at_recent_pace: Bool }

// Lives through the coming days, and gives the stages that are reached in them.
fn Board.look_ahead(self, plot: Plot) -> Map<Int, Reaching> {
  var reached = Map<Int, Reaching>()
  var warmth = @grow(plot).0, counted = 0, is_at_recent_pace = false
  (present, pace) = (stage_of(warmth), @pace(plot.crop))
  for day in @today..@today + 800 {
    if counted == 365 or stage_of(warmth) == totals.size - 1 { break }
    if day <= plot.planted or plot.seen.any((seen_on, _) => day <= seen_on) { continue }
    if @weather.has(day) { continue }
    history = @history(day)
    warmth += if history.is_empty() { pace } else { @average(plot.crop, history) }
    counted += 1
    if history.is_empty() { is_at_recent_pace = true }
    for stage in present + 1..=stage_of(warmth) {
      if not reached.has(stage) {
        reached[stage] = Reaching { day, counted, is_at_recent_pace }
      }
    }
  }

  reached
}

fn Board.date_of(self, plot: Plot, stage: Int) -> ExpectedDate? {
  if plot.harvested is not none { return none }
  if plot.planted > @today and stage <= stage_of(@grow(plot).0) {
    return ExpectedDate { day: date(plot.planted), is_at_recent_pace: false }
  }

  Reaching { day, is_at_recent_pace, .. } = try @look_ahead(plot).get(stage)
  ExpectedDate { day: date(day), is_at_recent_pace }
}

// The tips that are ahead in a field, which are never those whose stage has passed.
fn Board.ahead(self, plot: Plot) -> List<Hint> {
  if plot.harvested is not none { return [] }
  stage = stage_of(@grow(plot).0)
  @hints
    .filter(it => it.crop == plot.crop and not plot.done.has(it.id) and stage <= it.last)
    .filter(it => plot.planted > @today or stage < it.first)
}

// The days and degree days that are left, the field, the tip, and whether it's done.
type Due = (Int, Int, Text, Text, Bool)

const no_limit = 1_000_000

fn Board.due(self, plot: Plot) -> List<Due> {
  if not @is_growing(plot) { return [] }
  (warmth, reached) = (@grow(plot).0, @look_ahead(plot))
  @hints
    .filter(it => it.crop == plot.crop and it.first <= stage_of(warmth) <= it.last)
    .map(hint => {
      left = totals.get(hint.last + 1).map(total => total - warmth)
      (
        reached.get(hint.last + 1)?.counted else no_limit,
        left?.ceil_div(100) else no_limit,
        plot.id,
        hint.id,
        plot.done.has(hint.id),
      )
    })
}

// How a tip applies in a field, and where that puts the field in the tip's list.
fn Board.status(self, plot: Plot, hint: Hint) -> (List<Int>, TipStatus)? {
  if @due(plot).first_where(it => it.3 == hint.id) is some((days, warmth, _, _, is_done)) {
    if is_done { return ([2], :done) }
    left = Countdown { warmth, days: if days < no_limit { days } else { none } }
    return ([0, days, warmth], :due(if warmth < no_limit { left } else { none }))
  }

  if not @ahead(plot).has(hint) { return none }
  expected = try @date_of(plot, hint.first)
  days_off = time.days_between(date(@today), expected.day)
  if days_off <= 14 { ([1, days_off], :coming_up(expected)) } else { none }
}

// ## Steps

type DaysAgo = Int where -1 <= it <= 20
type YearsAgo = Int where 1 <= it <= 11
type FarmerNumber = Int where 0 <= it < 2
type PlotNumber = Int where 0 <= it < 4
type HintNumber = Int where 0 <= it < 6
type Stage = Int where 0 <= it < 5

type Step =
  | enter(DaysAgo, low: u8, spread: u8)
  | enter_history(YearsAgo, DaysAgo, low: u8, spread: u8)
  | erase(DaysAgo)
  | report(PlotNumber, DaysAgo, Stage, Progress)
  | remove_report(PlotNumber)
  | edit_details(PlotNumber, planted: DaysAgo, is_shared: Bool)
  | harvest(PlotNumber, Bool)
  | mark(PlotNumber, HintNumber, Bool)
  | move_hint(HintNumber, Stage, Stage)
  | disable_for_a_while(FarmerNumber)
  | next_day
  | cross_date_line
  | restart

type Steps = List<Step> where it.size <= 16

const farmer_names: List<Text> = ["ann", "bo"]

data Scene {
  admin: TestClient,
  farmers: List<TestClient>,
  crop_ids: List<Text>,
  board: Board = Board {},
  is_in_honolulu: Bool = false,
}

// Two crops grow at different speeds, in weather that varies and has gaps.
fn open_scene() -> Scene {
  admin = signed_in("admin")
  crop_ids = [quick_corn, Crop { ..quick_corn, name: "Wheat", base: 30 }].map(
    it => admin.send(Server.crops.add(it))
  )
  var scene = Scene { admin, farmers: farmer_names.map(name => joined(name)), crop_ids }
  var lines = ""
  for days_ago in 1..=20 {
    if days_ago % 6 == 4 { continue }
    (low, high) = (38 + days_ago, 60 + days_ago * 7 % 31)
    lines.add("{date(-days_ago)},{high},{low}\n")
    scene.board.weather[-days_ago] = (10 * low, 10 * high)
  }

  // The coming days have up to three years of history that count, and one that's too long ago.
  for years in [1, 3, 10, 11] {
    for days in -3..20 {
      if (days + years) % 5 == 0 or days == 9 { continue }
      day = time.days_between(date(0), helpers.date(2027 - years, 3, 1)) + days
      (low, high) = (45 + years, 62 + (days + 3) * years * 7 % 29)
      lines.add("{date(day)},{high},{low}\n")
      scene.board.weather[day] = (10 * low, 10 * high)
    }
  }

  _ = admin.send(Server.weather.paste(lines))
  for (name, farmer, crop, planted) in [
    ("A", 0, 0, -12), ("B", 0, 1, -3), ("C", 1, 0, -6), ("D", 0, 0, 3),
  ] {
    id = plant(scene.farmers[farmer], name, crop_ids[crop], date(planted))
    scene.board.plots.push(Plot { id, name, farmer, crop, planted })
    if name != "B" {
      scene.edit_details(scene.board.plots.size - 1, planted, true)
    }
  }

  for (crop, first, last) in [(0, 1, 4), (0, 2, 3), (0, 0, 2), (0, 1, 1), (1, 1, 3), (1, 0, 1)] {
    id = post_tip(admin, "Scout", crop_ids[crop], first, last)
    scene.board.hints.push(Hint { id, crop, first, last })
  }

  scene
}

// Expects the server to accept a request just when the model does, and returns whether that was so.
fn accepted(reply: Reply, is_valid: Bool) -> Bool {
  expect reply.status() == if is_valid { 200 } else { 400 }
  is_valid
}

fn reading_of(tenths: (Int, Int)) -> Reading {
  (low, high) = tenths
  Reading { low: Tenths.units(low), high: Tenths.units(high) }
}

fn Scene.perform(edit self, step: Step) {
  today = @board.today
  match step {
    :enter(days_ago, low, spread) => @enter(today - days_ago, low, spread)
    // These days are a few years before the ones that are about to be counted.
    :enter_history(years, days, low, spread) => @enter(today - 365 * years + days - 3, low, spread)
    :erase(days_ago) => {
      was = @board.weather.swap_remove(today - days_ago).map(reading_of)
      @admin.send(Server.weather.remove(date(today - days_ago), Seen.of(was)))
    }
    :report(number, days_ago, stage, progress) => {
      @report(number, today - days_ago, Sighting { stage, progress })
    }
    :remove_report(number) => {
      edit plot = @board.plots[number]
      day = plot.seen.keys().max() else return
      Sighting { stage, progress } = plot.seen.swap_remove(day) else panic("it has that day")
      shown = Seen.of(Observation { day: date(day), stage, progress })
      @farmers[plot.farmer].send(Server.observations.remove(plot.id, shown))
    }
    :edit_details(number, days_ago, is_shared) => @edit_details(number, today - days_ago, is_shared)
    :harvest(number, is_harvested) => {
      last_day = @board.last_day(@board.plots[number])
      edit plot = @board.plots[number]
      reply = @farmers[plot.farmer].post_call(Server.fields.set_harvested(plot.id, is_harvested))
      if accepted(reply, not is_harvested or plot.planted <= today) {
        plot.harvested = if is_harvested { last_day } else { none }
      }
    }
    :mark(number, hint, is_done) => {
      tip_id = copy @board.hints[hint].id
      edit plot = @board.plots[number]
      @farmers[plot.farmer].send(Server.advice.set_done(plot.id, tip_id, is_done))
      if is_done { _ = plot.done.add(tip_id) } else { _ = plot.done.swap_remove(tip_id) }
    }
    :move_hint(number, one, other) => {
      edit hint = @board.hints[number]
      (hint.first, hint.last) = (min(one, other), max(one, other))
      was = @admin.send(Server.tips.one(hint.id))
      wanted = Tip { ..was, first_stage: hint.first, last_stage: hint.last }
      _ = @admin.send(Server.tips.update(hint.id, Edit.of(was, wanted)))
    }
    :disable_for_a_while(farmer) => {
      id = id_of(@admin, farmer_names[farmer])
      @admin.send(Server.people.set_disabled(id, true))
      @expect_shared_list(disabled: farmer)
      @expect_reach(disabled: farmer)
      @admin.send(Server.people.set_disabled(id, false))
      @farmers[farmer] = signed_in(farmer_names[farmer])
    }
    :next_day => {
      wait(24h)
      @board.today += 1
    }
    // A scene runs just after 09:00 UTC, when it's still the day before in Honolulu.
    :cross_date_line => {
      @is_in_honolulu = not @is_in_honolulu
      configure(@admin, zone: if @is_in_honolulu { "Pacific/Honolulu" } else { "UTC" })
      @board.today += if @is_in_honolulu { -1 } else { 1 }
    }
    :restart => {
      kill()
      start([])
    }
  }
}

fn Scene.enter(edit self, day: Int, low: u8, spread: u8) {
  pair = (3 * Int(low), 3 * Int(low) + 2 * Int(spread))
  change = Edit.of(@board.weather.get(day).map(reading_of), some(reading_of(pair)))
  reply = @admin.post_call(Server.weather.record(date(day), change))
  if accepted(reply, day <= @board.today) { @board.weather[day] = pair }
}

fn Scene.report(edit self, number: Int, day: Int, seen: Sighting) {
  edit plot = @board.plots[number]
  is_valid = plot.planted <= day <= min(@board.today, plot.harvested else day)
    and plot.seen.all((other_day, other) => (day - other_day) * (seen.stage - other.stage) >= 0)

  sent = Observation { day: date(day), stage: seen.stage, progress: seen.progress }
  call = Server.observations.report(plot.id, @crop_ids[plot.crop], sent)
  if accepted(@farmers[plot.farmer].post_call(call), is_valid) { plot.seen[day] = seen }
}

fn Scene.edit_details(edit self, number: Int, planted: Int, is_shared: Bool) {
  edit plot = @board.plots[number]
  is_valid = planted <= (plot.harvested else planted) and plot.seen.all((day, _) => planted <= day)
  was = @farmers[plot.farmer].send(Server.fields.details(plot.id))
  change = Edit.of(was, FieldDetails { ..was, planted_on: date(planted), is_shared })
  if accepted(@farmers[plot.farmer].post_call(Server.fields.update(plot.id, change)), is_valid) {
    if planted > plot.planted { plot.done = Set() }
    (plot.planted, plot.is_shared) = (planted, is_shared)
  }
}

fn Scene.expect_agreement(self) {
  for number, farmer in @farmers {
    own = @board.plots.filter(plot => plot.farmer == number)
    sent: List<Due> = farmer.send(Server.advice.mine()).map(it => {
      (days, warmth) = (it.expires_in?.days else no_limit, it.expires_in?.warmth else no_limit)
      (days, warmth, it.field_id, it.posted.id, it.is_done)
    })

    expect sent.sorted() == own.flat_map(plot => @board.due(plot)).sorted()
    expect sent == sent.sorted_by(due => (due.0, due.1))

    @expect_coming_up(farmer, own)

    cards = farmer.send(Server.standings.mine()).sorted_by(card => card.name)
    expect cards.map(card => card.id) == own.map(plot => plot.id)
    for i, plot in own {
      (warmth, missing) = @board.grow(plot)
      expect (cards[i].stage, cards[i].warmth) == (stage_of(warmth), warmth / 100)
      expect cards[i].missing == missing and cards[i].harvested_on == plot.harvested.map(date)
      next = if @board.is_growing(plot) {
        @board.look_ahead(plot).get(stage_of(warmth) + 1)
      } else {
        none
      }

      expect cards[i].next?.countdown.days == next?.counted
      @expect_dates(plot)
    }
  }

  @expect_shared_list()
  @expect_reach()
}

fn Scene.expect_coming_up(self, farmer: TestClient, own: [Plot]) {
  var wanted = List<(Text, List<(Text, ExpectedDate)>)>()
  for hint in @board.hints {
    var rows = List<(Text, ExpectedDate)>()
    for plot in own {
      if not @board.ahead(plot).has(hint) { continue }
      expected = @board.date_of(plot, hint.first) else continue
      if expected.day <= date(@board.today + 14) { rows.push((plot.id, expected)) }
    }

    if not rows.is_empty() { wanted.push((hint.id, rows.sorted_by(row => row.1.day))) }
  }

  sent = farmer.send(Server.upcoming.mine())
  expect sent.map(it => (it.posted.id, it.rows.map(row => (row.field_id, row.date))))
    == wanted.sorted_by(((_, rows)) => rows[0].1.day)
}

fn Scene.expect_dates(self, plot: Plot) {
  // Only a field whose planting is still to come has yet to reach its first stage.
  has_begun = plot.planted <= @board.last_day(plot)
  for stage, milestone in @farmers[plot.farmer].send(Server.season.of_field(plot.id)).milestones {
    if has_begun and stage <= stage_of(@board.grow(plot).0) {
      expect milestone.arrival == :reached(date(@board.reached_on(plot, stage)))
    } else if @board.date_of(plot, stage) is some(expected) {
      expect milestone.arrival == :around(expected)
    } else {
      expect milestone.arrival is :ahead(_)
    }
  }

  sent = @farmers[plot.farmer].send(Server.upcoming.for_field(plot.id))
  ahead = @board.ahead(plot).sorted_by(hint => hint.first)
  expect sent.map(it => (it.posted.id, it.date))
    == ahead.map(hint => (hint.id, @board.date_of(plot, hint.first)))
}

fn Scene.expect_shared_list(self, disabled: Int? = none) {
  shared = @board.plots.filter(plot => {
    plot.is_shared and @board.is_growing(plot) and plot.farmer != disabled
  })

  expect @admin.send(Server.shared_fields.list()).map(it => (it.name, it.warmth)).sorted()
    == shared.map(plot => (plot.name, @board.grow(plot).0 / 100))
}

fn Scene.expect_reach(self, disabled: Int? = none) {
  shared = @board.plots.filter(plot => plot.is_shared and plot.farmer != disabled)
  library = @admin.send(Server.tips.list())
  for hint in @board.hints {
    wanted = shared.filter_map(plot => {
      (place, status) = try @board.status(plot, hint)
      (place, farmer_names[plot.farmer], plot.name, status)
    })

    expect @admin.send(Server.reach.of_tip(hint.id)).map(it => (it.farmer, it.name, it.status))
      == wanted.sorted_by(it => (it.0, it.1, it.2)).map(it => (it.1, it.2, it.3))
    expect library.first_where(it => it.id == hint.id)?.counts == Counts {
      due: wanted.count(it => it.3 is :due(_)),
      done: wanted.count(it => it.3 is :done),
      coming_up: wanted.count(it => it.3 is :coming_up(_)),
    }
  }
}

test "the server agrees with a plain model of the board" (steps: Steps) with scenarios {
  set_time_limit(5m)
  play(() => {
    var scene = open_scene()
    scene.expect_agreement()
    for step in steps {
      scene.perform(step)
      scene.expect_agreement()
    }
  })
}
