// A scene, and all that's worked out from it. Only this file can change one, so whatever the page's
// handlers do, the results are never those of some other scene.
import ./closing { read_line }
import ./course { Course }
import ./grid { Point }
import ./jumps { JumpLog, Snapshot, is_same_kind }
import ./rational { Rational }
import ./reading { Reading }
import ./scene { Scene }

pub type Worksheet {
  pub readonly scene: Scene,
  pub readonly function: Rational,
  pub readonly path: List<Point>,
  pub readonly reading: Reading,
  pub readonly log: JumpLog,
}
  claim @function.marks == @scene.marks and identical(@function, Rational(@function.marks))
  claim @path == @scene.contour.path()
  claim if not @scene.is_on_line { identical(@reading, Reading(@function, @path)) }
  claim if @scene.is_on_line { identical(@reading, read_line(@function, @scene.line)) }
  claim if @log.latest is some(last) { is_same_kind(last.course, course_of(@scene, @path)) }
  // The log is never behind the value that's shown.
  claim if @reading.value() is some(value) {
    @log.latest is some(now)
      and identical(now.function, @function)
      and now.course == course_of(@scene, @path)
      and now.value == value
  }

fn course_of(shown: Scene, path: [Point]) -> Course {
  if shown.is_on_line { :line(shown.line) } else { :closed(path) }
}

// Says that the log is the `earlier` one brought up to this scene, or is untouched if the value is
// withheld.
pub spec fn Worksheet.has_logged_since(self, earlier: JumpLog) -> Bool {
  if @reading.value() is none { return identical(@log, earlier) }
  @log.latest is some(now) and @log.continues(earlier, now)
}

pub fn Worksheet.new(scene: Scene) -> Worksheet {
  claim result.scene == scene and result.log.jumps.is_empty() and result.has_logged_since(JumpLog())

  (function, path) = (Rational(scene.marks), scene.contour.path())
  course = course_of(scene, path)
  reading = course.reading(function)
  var log = JumpLog()
  if reading.value() is some(value) { log.record(Snapshot(function, course, value)) }
  Worksheet { scene, function, path, reading, log }
}

pub fn Worksheet.show(edit self, next: Scene) {
  claim @scene == next

  // The log starts afresh whenever the switch changes.
  claim @has_logged_since(
    if next.is_on_line == old @scene.is_on_line { old @log } else { JumpLog() }
  )

  if next.is_on_line != @scene.is_on_line { @log = JumpLog() }

  // Moving the path doesn't work out the residues again.
  if next.marks != @scene.marks { @function = Rational(next.marks) }
  if next.contour != @scene.contour { @path = next.contour.path() }
  @scene = next
  course = course_of(next, @path)
  @reading = course.reading(@function)
  if @reading.value() is some(value) { @log.record(Snapshot(@function, course, value)) }
}

pub fn Worksheet.clear_log(edit self) {
  claim @scene == old @scene and @log.jumps.is_empty() and identical(@log.latest, old @log.latest)

  @log.clear()
}
