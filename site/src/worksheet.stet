// A scene, and all that's worked out from it. Only this file can change one, so whatever the page's
// handlers do, the results are never those of some other scene.
import ./grid { Point }
import ./jumps { JumpLog, Snapshot }
import ./rational { Rational }
import ./reading { Reading }
import ./scene { Scene }

pub type Worksheet {
  pub readonly scene: Scene,
  pub readonly function: Rational,
  pub readonly path: List<Point>,
  pub readonly reading: Reading,
  pub readonly log: JumpLog,
}
  claim identical(@function, Rational(@scene.marks))
  claim @path == @scene.contour.path()
  claim identical(@reading, Reading(@function, @path))
  // The log is never behind the value that's shown.
  claim if @reading.value() is some(value) {
    identical(@log.latest, some(Snapshot { function: @function, path: @path, value }))
  }

// Says that the log is the `earlier` one brought up to this scene, or is untouched if the value is
// withheld.
pub spec fn Worksheet.has_logged_since(self, earlier: JumpLog) -> Bool {
  value = @reading.value() else return identical(@log, earlier)
  @log.continues(earlier, Snapshot { function: @function, path: @path, value })
}

pub fn Worksheet.new(scene: Scene) -> Worksheet {
  claim result.scene == scene and result.log.jumps.is_empty() and result.has_logged_since(JumpLog())

  (function, path) = (Rational(scene.marks), scene.contour.path())
  reading = Reading(function, path)
  var log = JumpLog()
  take_note(edit log, function, path, reading)
  Worksheet { scene, function, path, reading, log }
}

pub fn Worksheet.show(edit self, next: Scene) {
  claim @scene == next and @has_logged_since(old @log)

  // Moving the path doesn't work out the residues again.
  if next.marks != @scene.marks { @function = Rational(next.marks) }
  if next.contour != @scene.contour { @path = next.contour.path() }
  @scene = next
  @reading = Reading(@function, @path)
  take_note(edit @log, @function, @path, @reading)
}

pub fn Worksheet.clear_log(edit self) {
  claim @scene == old @scene and @log.jumps.is_empty() and identical(@log.latest, old @log.latest)

  @log.clear()
}

fn take_note(edit log: JumpLog, function: Rational, path: [Point], reading: Reading) {
  if reading.value() is some(value) { log.record(Snapshot { function, path, value }) }
}
