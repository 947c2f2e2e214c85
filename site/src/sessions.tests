// Plays sessions on the page. After every event, the results and the log have to fit the picture.
import random
import test_tabs { BrowserTab, css, open_tab, role }

import ./complex { Complex }
import ./course { Course }
import ./grid { Point, nearest_on_board }
import ./helpers { point }
import ./jumps { JumpLog, Snapshot }
import ./line { Choice }
import ./marks { Mark, Name, Order }
import ./notation
import ./rational { Rational }
import ./sight { Sight }
import ./steps { logged, marked, move_to, reasons, shown_value, windings }
import ./wording

with test_tabs

type Ending = release | escape | leave_window

type Step =
  | drag(from: Point, through: List<Point>, ending: Ending)
  | sketch(from: Point, through: List<Point>, ending: Ending)
  | key(Text)
  | key_on(Name, Text)
  | reorder(Name, Order)
  | choose(Name, Choice)
  | undo
  | redo
  | clear_log
  | start_over
  | next_experiment

type Session {
  tab: BrowserTab,
  seen: Sight,

  // These are what the page's log and history should hold. They're built from the picture alone.
  log: JumpLog = JumpLog(),
  past: List<Sight> = [],
  future: List<Sight> = [],
}

fn Session.new() -> Session {
  tab = open_tab("/")
  var session = Session { tab, seen: Sight(tab) }
  session.look()
  session
}

fn Session.look(edit self) {
  now = Sight(@tab)
  if now.experiment != @seen.experiment or (now.line is none) != (@seen.line is none) {
    @log = JumpLog()
  }

  @seen = now

  expect Set.of(now.marks.map(mark => mark.name)).size == now.marks.size
  poles = now.poles()
  in_the_way = poles.filter(pole => pole.is_blamed).map(pole => pole.name)
  expect @tab.texts(css("tbody tr > :first-child b")) == poles.map(pole => pole.name)
  expect windings(@tab) == poles.map(pole => pole.winding)
  expect @tab.texts(css(".halo.blamed")).sorted() == in_the_way
  expect blamed(@tab) == in_the_way

  expect @tab.has_text(css(".readout"), "doesn’t fall off") == now.fails_to_fall_off()
  expect @tab.is_visible("PV") == poles.any(pole => pole.winding == "on the path")

  if in_the_way.is_empty() and not now.fails_to_fall_off() {
    course: Course = if now.line is some(along) { :line(along) } else { :closed(now.path) }
    drawn = Rational(now.marks)
    value = course.reading(drawn).value() else panic("no pole is too close")
    expect shown_value(@tab) == "= {notation.briefly(value)}"
    @log.record(Snapshot(drawn, course, value))
  } else {
    expect shown_value(@tab) == "withheld" and @tab.count(css(".readout dd, .routes .trail")) == 0
  }

  expect logged(@tab)
    == @log.jumps.reversed().map(jump => "{wording.causes(jump)} {wording.effect(jump)}")
}

// The poles that the warning names.
fn blamed(tab: BrowserTab) -> List<Text> {
  warning = reasons(tab).join(" ").replace(",", "").replace(".", "")
  var names = List<Text>()
  for word in warning.words() {
    if word[0] is 'A'..='H' { names.push(word) }
  }

  names.sorted()
}

fn Session.play(edit self, step: Step) {
  before = copy @seen
  match step {
    :drag(from, through, ending) => @drag(from, through, ending)
    :sketch(from, through, ending) => {
      if before.line is none { @tab.click("Draw a path") }
      @drag(from, through, ending)
    }
    :key(key) => @tab.press(key)
    :key_on(name, key) => @tab.press_in(role(:button, wording.subject(name)), key)
    :reorder(name, order) => {
      @tab.press_in(role(:button, wording.subject(name)), "enter")
      @tab.click("Order {order}")
    }
    :choose(name, choice) => @tab.click("{wording.subject(name)}: {choice.label}")
    :undo => @tab.press("ctrl+z")
    :redo => @tab.press("ctrl+shift+z")
    :clear_log => {
      if @log.count > 0 { @tab.click("Clear") }
      @log.clear()
    }
    :start_over | :next_experiment => {
      @tab.click(role(:button, if step == :start_over { "Start this one over" } else { "Next" }))
      @log = JumpLog()
    }
  }

  @look()
  match step {
    :undo => expect @seen == travel(before, edit @past, edit @future)
    :redo => expect @seen == travel(before, edit @future, edit @past)
    :drag(_, _, ending) | :sketch(_, _, ending) if ending != :release => expect @seen == before
    else => if @seen != before {
      @past.push(before)
      @future.clear()
    }
  }

  expect @tab.is_disabled("Undo") == @past.is_empty()
  expect @tab.is_disabled("Redo") == @future.is_empty()
}

fn travel(here: Sight, edit ahead: List<Sight>, edit behind: List<Sight>) -> Sight {
  there = ahead.pop() else return here
  behind.push(here)
  there
}

fn Session.drag(edit self, from: Point, through: [Point], ending: Ending) {
  @point_at(from)
  @tab.pointer_down()
  for place in through {
    @point_at(place)
    @look()
  }

  match ending {
    :release => {}
    :escape => @tab.press("escape")
    :leave_window => {
      @tab.hide()
      @tab.show()
    }
  }

  @tab.pointer_up()
}

fn Session.point_at(self, at: Point) { move_to(@tab, Complex.at(at).re, Complex.at(at).im) }

test "the results fit the picture after undo, redo and a cancelled drag, withheld or not" {
  set_time_limit(120s)
  (handle, on_b, past_b) = (point(0.6, 0.2), point(1.02, 1.02), point(1.8, 1.2))
  cancel = each(Ending.escape, Ending.leave_window)
  var session = Session()

  session.play(:drag(handle, [past_b, on_b], cancel))
  expect session.log.count == 2
  session.play(:drag(handle, [on_b], :release))
  session.play(:drag(on_b, [past_b], cancel))
  expect shown_value(session.tab) == "withheld" and session.log.count == 3

  later: List<Step> = [
    :undo,
    :redo,
    :key("r"),
    :drag(on_b, [past_b], :release),
    :undo,
    :undo,
    :undo,
    :redo,
  ]
  for step in later { session.play(step) }
  expect shown_value(session.tab) == "withheld" and session.log.count == 8
}

// Places are mostly on the path or near a mark, since that's where things happen.
fn some_place(edit dice: random.Rng, seen: Sight) -> Point {
  match dice.below(5) {
    0 | 1 if not seen.marks.is_empty() => {
      mark = seen.marks[dice.below(seen.marks.size)]
      nearest_on_board(mark.at.x + dice.below(201) - 100, mark.at.y + dice.below(201) - 100)
    }
    2 if seen.line is not none => Point { x: dice.below(6001) - 3000, y: 0 }
    2 => {
      corner = seen.path[dice.below(seen.path.size)]
      nearest_on_board(corner.x, corner.y)
    }
    else => nearest_on_board(dice.below(6001) - 3000, dice.below(4001) - 2000)
  }
}

fn some_step(edit dice: random.Rng, seen: Sight) -> Step {
  from = some_place(edit dice, seen)
  var through = List<Point>()
  for _ in 0..3 { through.push(some_place(edit dice, seen)) }
  ending = if dice.below(2) == 0 { Ending.release } else { Ending.all[dice.below(3)] }
  mark = seen.marks.get(dice.below(max(seen.marks.size, 1)))
  match (dice.below(24), mark?.name) {
    (0..=3, _) => :undo
    (4..=6, _) => :redo
    (7..=9, _) => :key(["r", "p", "z"][dice.below(3)])
    (10 | 11, some(name)) => :key_on(name, ["delete", "down", "shift+left"][dice.below(3)])
    (12, some(name)) => :reorder(name, dice.below(3) + 1)
    (13, _) => [Step.clear_log, :start_over][dice.below(2)]
    (14, _) => :next_experiment
    (15, _) => :sketch(from, through, ending)
    else => :drag(from, through, ending)
  }
}

// A session takes about ten seconds, so there are only a few. Widen the range to search further.
test "the results fit the picture all through a random session" {
  set_time_limit(240s)
  var dice = random.new(each(31..=36)), session = Session()
  for _ in 0..30 { session.play(some_step(edit dice, session.seen)) }
}

fn some_line_step(edit dice: random.Rng, seen: Sight) -> Step {
  poles = seen.marks.filter(mark => mark.name.kind == :pole)
  if seen.line is none {
    return if dice.below(2) == 0 { :key("l") } else { :undo }
  }

  match (dice.below(12), poles.get(dice.below(max(poles.size, 1)))) {
    (0..=3, some(pole)) => :choose(pole.name, Choice.all[dice.below(4)])
    (4, some(pole)) => :drag(pole.at, [some_place(edit dice, seen), poles[0].at], :release)
    (5..=7, _) => :key(["a", "a", "r", "l"][dice.below(4)])
    else => some_step(edit dice, seen)
  }
}

test "the results fit the picture all through a random session on the real line" {
  set_time_limit(240s)
  var dice = random.new(each(1..=4)), session = Session()
  for _ in 0..3 { session.play(:next_experiment) }
  for _ in 0..40 { session.play(some_line_step(edit dice, session.seen)) }
}

// Presses O on a pole. The picture's own angles then have to show one turn around it, and no other.
fn Session.circle(edit self, pole: Mark) {
  before = copy @seen
  @play(:key_on(pole.name, "o"))
  expect @seen.marks == before.marks and @seen.line == before.line
  expect marked(@tab) == wording.subject(pole.name)
  if before.line is not none or pole.at.x.abs() > 3790 or pole.at.y.abs() > 2790 { return }

  expect @seen.handles == 6 and @seen.path[0].y == pole.at.y and @seen.path[0].x > pole.at.x
  for other in @seen.poles().filter(other => not other.is_blamed) {
    expect other.winding == if other.name.contains(pole.name.short()) { "+1" } else { "0" }
  }
}

test "the results fit the picture all through a random session of circling poles" {
  set_time_limit(240s)
  var dice = random.new(each(1..=3)), session = Session()
  for _ in 0..40 {
    poles = session.seen.marks.filter(mark => mark.name.kind == :pole)
    match (dice.below(16), poles.get(dice.below(max(poles.size, 1)))) {
      (0..=5, some(pole)) => session.circle(pole)
      (6, _) => session.play(:key("l"))
      else => session.play(some_step(edit dice, session.seen))
    }
  }
}
