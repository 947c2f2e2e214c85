// A scene, and all that's worked out from it. Only this file can change one, so whatever the page's
// handlers do, the results are never those of some other scene.
import ./grid { Point }
import ./jumps { JumpLog, Snapshot }
import ./rational { Rational }
import ./reading { Reading }
import ./scene { Scene }

pub type Worksheet {
  pub readonly scene: Scene,
  pub readonly function: Rational,
  pub readonly path: List<Point>,
  pub readonly reading: Reading,
  pub readonly log: JumpLog,
}
  claim @function.marks == @scene.marks and identical(@function, Rational(@function.marks))
  claim @path == @scene.contour.path()
  claim identical(@reading, Reading(@function, @path))
  // The log is never behind the value that's shown.
  claim if @reading.value() is some(value) {
    @log.latest is some(now)
      and identical(now.function, @function)
      and now.path == @path
      and now.value == value
  }

// Says that the log is the `earlier` one brought up to this scene, or is untouched if the value is
// withheld.
pub spec fn Worksheet.has_logged_since(self, earlier: JumpLog) -> Bool {
  if @reading.value() is none { return identical(@log, earlier) }
  @log.latest is some(now) and @log.continues(earlier, now)
}

pub fn Worksheet.new(scene: Scene) -> Worksheet {
  claim result.scene == scene and result.log.jumps.is_empty() and result.has_logged_since(JumpLog())

  (function, path) = (Rational(scene.marks), scene.contour.path())
  reading = Reading(function, path)
  var log = JumpLog()
  if reading.value() is some(value) { log.record(Snapshot(function, path, value)) }
  Worksheet { scene, function, path, reading, log }
}

pub fn Worksheet.show(edit self, next: Scene) {
  claim @scene == next and @has_logged_since(old @log)

  // Moving the path doesn't work out the residues again.
  if next.marks != @scene.marks { @function = Rational(next.marks) }
  if next.contour != @scene.contour { @path = next.contour.path() }
  @scene = next
  @reading = Reading(@function, @path)
  if @reading.value() is some(value) { @log.record(Snapshot(@function, @path, value)) }
}

pub fn Worksheet.clear_log(edit self) {
  claim @scene == old @scene and @log.jumps.is_empty() and identical(@log.latest, old @log.latest)

  @log.clear()
}
