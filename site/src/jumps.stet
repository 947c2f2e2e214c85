// The log of the integral's jumps, and of what caused each one.
import ./grid { Point }
import ./marks { Mark, Name, Order, power_at }
import ./rational { Pole, Rational }
import ./reading { Value, contribution }
import ./winding { turns, winding_number }

pub const most_kept = 100

pub type Cause =
  | wound(pole: Text, from: Int, to: Int)
  | cancelled(Name)
  | uncovered(Name)
  | added(Name)
  | removed(Name)
  | reordered(Name, Order)

pub data Jump { causes: List<Cause>, change: Value }

// A moment at which the integral had a value.
pub data Snapshot { function: Rational, path: List<Point>, value: Value }

pub type JumpLog {
  // The newest is last. `count` includes those that are no longer kept.
  pub readonly jumps: List<Jump> = [],
  pub readonly count: Int = 0,

  // Nothing is recorded while the value is withheld, so this bridges the gap.
  latest: Snapshot? = none,
}

pub fn JumpLog.new() -> JumpLog { JumpLog {} }

pub fn JumpLog.record(edit self, now: Snapshot) {
  if @latest is some(before) {
    found = jumps_between(before, now)
    @count += found.size
    @jumps.append(found)
    @jumps.remove_range(0, max(@jumps.size - most_kept, 0))
  }

  @latest = now
}

pub fn JumpLog.clear(edit self) {
  @jumps.clear()
  @count = 0
}

fn jumps_between(before: Snapshot, after: Snapshot) -> List<Jump> {
  if before.function.marks == after.function.marks {
    return crossings(after.function.poles, before.path, after.path)
  }

  // A new function has new residues at every pole, so its jump can't be shared out among them.
  causes = causes_between(before, after)
  if causes.is_empty() { return [] }
  change = after.value.minus(before.value)
  if change.times_pi.is_zero() and not causes.any(cause => cause is :wound(_, _, _)) { return [] }
  [Jump { causes, change }]
}

// The jumps when just the path has moved, however far it has gone in one step.
pub fn crossings(poles: [Pole], before: [Point], after: [Point]) -> List<Jump> {
  // Each pole whose winding number has changed gets one entry, and no other pole gets any.
  spec crossed = poles.filter(pole => turns(before, pole.at) != turns(after, pole.at))
  claim result.size == crossed.size
  claim every i, pole in crossed {
    result[i].causes is [:wound(name, from, to)]
      and name == pole.name
      and from == turns(before, pole.at)
      and to == turns(after, pole.at)
  }

  var found = List<Jump>()
  for pole in poles {
    (from, to) = (winding_number(before, pole.at), winding_number(after, pole.at))
    if from == to { continue }
    found.push(Jump {
      causes: [:wound(pole.name, from, to)],
      change: contribution(pole, to - from),
    })
  }

  found
}

// Sliding a mark about changes the value smoothly, so by itself that's not a cause.
fn causes_between(before: Snapshot, after: Snapshot) -> List<Cause> {
  var causes = List<Cause>()
  for mark in before.function.marks {
    if after.mark_named(mark.name) is none { causes.push(:removed(mark.name)) }
  }

  for mark in after.function.marks {
    earlier = before.mark_named(mark.name) else {
      causes.push(:added(mark.name))
      continue
    }

    if earlier.order != mark.order { causes.push(:reordered(mark.name, mark.order)) }
    match (before.winding_around(earlier), after.winding_around(mark)) {
      (some(from), some(to)) if from != to => causes.push(:wound(mark.name.short(), from, to))
      (some(_), none) => causes.push(:cancelled(mark.name))
      (none, some(_)) => causes.push(:uncovered(mark.name))
      else => {}
    }
  }

  causes
}

fn Snapshot.mark_named(self, name: Name) -> Mark? {
  @function.marks.first_where(mark => mark.name == name)
}

// This is none for a zero, and for a pole that's been cancelled.
fn Snapshot.winding_around(self, mark: Mark) -> Int? {
  if mark.name.kind == :zero or power_at(@function.marks, mark.at) >= 0 { return none }
  winding_number(@path, mark.at)
}
