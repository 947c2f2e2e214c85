// The log of the integral's jumps, and of what caused each one.
import ./course { Course, Position }
import ./grid { Point }
import ./marks { Mark, Name, Order, net_order, power_at }
import ./ratio { Ratio }
import ./rational { Pole, Rational }
import ./reading { Value, contribution, share_of }

part proofs/jumps

pub const most_kept = 100

// Only the real line is said to have been reversed.
pub type Cause =
  | crossed(pole: Text, from: Position, to: Position)
  | reversed
  | cancelled(Name)
  | uncovered(Name)
  | added(Name)
  | removed(Name)
  | reordered(Name, Order)
  | moved(Name)

// A crossing is logged even if it makes no jump, and so is reversing the line.
fn Cause.is_always_logged(self) -> Bool { self is :crossed(_, _, _) | :reversed }

pub data Jump { causes: List<Cause>, change: Value }

pub spec fn total_change(jumps: [Jump]) -> Ratio {
  last = jumps.last() else return Ratio.zero()
  total_change(jumps[..jumps.size - 1]).plus(last.change.ratio())
}

// A moment at which the integral had a value.
pub type Snapshot {
  pub readonly function: Rational,
  pub readonly course: Course,
  pub readonly value: Value,
}
  claim identical(@function, Rational(@function.marks))
  claim @value.ratio().is_same(@course.sum(@function.poles, @function.marks))
  claim @course.has_position_for_all(@function.poles, @function.marks)

pub fn Snapshot.new(function: Rational, course: Course, value: Value) -> Snapshot {
  proved require identical(function, Rational(function.marks))
  proved require value.ratio().is_same(course.sum(function.poles, function.marks))
  proved require course.has_position_for_all(function.poles, function.marks)

  Snapshot { function, course, value }
}

fn Snapshot.position_at(self, at: Point) -> Position? { @course.position(@function.marks, at) }

fn is_line_reversed(before: Snapshot, after: Snapshot) -> Bool {
  before.course is :line(was) and after.course is :line(now) and was.is_reversed != now.is_reversed
}

pub fn is_same_kind(one: Course, other: Course) -> Bool { (one is :line(_)) == (other is :line(_)) }

pub type JumpLog {
  // The newest is last. `count` includes those that are no longer kept.
  pub readonly jumps: List<Jump> = [],
  pub readonly count: Int = 0,

  // Nothing is recorded while the value is withheld, so this bridges the gap.
  pub readonly latest: Snapshot? = none,
}
  claim @jumps.size == min(@count, most_kept)

pub fn JumpLog.new() -> JumpLog { JumpLog {} }

// Says that this is the `earlier` log, brought up to `now`. It has gained the jumps since the last
// value, and has lost none but the oldest.
pub spec fn JumpLog.continues(self, earlier: JumpLog, now: Snapshot) -> Bool {
  before = earlier.latest else return identical(self, JumpLog { ..earlier, latest: now })
  found = jumps_between(before, now)
  all = earlier.jumps + found
  identical(@latest, some(now))
    and @count == earlier.count + found.size
    and @jumps == all[all.size - min(all.size, most_kept)..]
}

pub fn JumpLog.record(edit self, now: Snapshot) {
  proved require if @latest is some(before) { is_same_kind(before.course, now.course) }

  claim @continues(old self, now)

  // Moving the path never changes the value without a word in the log.
  claim if old @latest is some(before) and before.function.marks == now.function.marks {
    @count > old @count or now.value.ratio().is_same(before.value.ratio())
  }

  if @latest is some(before) {
    found = jumps_between(before, now)
    @count += found.size
    @jumps.append(found)
    @jumps.remove_range(0, max(@jumps.size - most_kept, 0))
  }

  @latest = now
}

pub fn JumpLog.clear(edit self) {
  // The next jump is still measured from the last value.
  claim @jumps.is_empty() and identical(@latest, old @latest)

  @jumps.clear()
  @count = 0
}

fn jumps_between(before: Snapshot, after: Snapshot) -> List<Jump> {
  spec has_same_marks = before.function.marks == after.function.marks
  claim if has_same_marks and not is_line_reversed(before, after) {
    are_crossings(result, after.function.poles, before, after)
  } else {
    are_one_entry_or_none(result, before, after)
  }

  // Unless a mark has changed and nothing is logged, the jumps add up to the change in value.
  claim if is_same_kind(before.course, after.course) and (has_same_marks or not result.is_empty()) {
    total_change(result).is_same(after.value.ratio().minus(before.value.ratio()))
  }

  // Moving the arc to the other side logs nothing.
  claim if has_same_marks
      and before.course is :line(was)
      and after.course == :line(was.with_other_arc()) {
    result.is_empty()
  }

  // A new function has new residues at every pole, so its jump can't be shared out among them.
  if before.function.marks != after.function.marks or is_line_reversed(before, after) {
    return one_entry_or_none(before, after)
  }

  crossings(before, after)
}

// Each pole whose winding number or side has changed gets one entry, and no other pole gets any.
// Its size is πi times the change in half turns times the residue.
pub spec fn are_crossings(jumps: [Jump], poles: [Pole], before: Snapshot, after: Snapshot) -> Bool {
  crossed = poles.filter(pole => before.position_at(pole.at) != after.position_at(pole.at))
  jumps.size == crossed.size and every i, pole in crossed {
    before.position_at(pole.at) is some(from)
      and after.position_at(pole.at) is some(to)
      and jumps[i].causes is [cause]
      and cause == :crossed(pole.name, from, to)
      and jumps[i].change.ratio()
        == share_of(pole, after.course.half_turns_per_level() * (to.level() - from.level()))
  }
}

// The jumps when just the path has moved, however far it has gone in one step.
fn crossings(before: Snapshot, after: Snapshot) -> List<Jump> {
  proved require before.function.marks == after.function.marks
    and not is_line_reversed(before, after)

  claim are_crossings(result, after.function.poles, before, after)
  claim if is_same_kind(before.course, after.course) {
    total_change(result).is_same(after.value.ratio().minus(before.value.ratio()))
  }

  var found = List<Jump>()
  for pole in after.function.poles {
    if (before.position_at(pole.at), after.position_at(pole.at)) is (some(from), some(to))
        and from != to {
      half_turns = after.course.half_turns_per_level() * (to.level() - from.level())
      found.push(Jump {
        causes: [:crossed(pole.name, from, to)],
        change: contribution(pole, half_turns),
      })
    }
  }

  if is_same_kind(before.course, after.course) {
    proof crossings_explain_the_change(found, before, after)
  }

  found
}

// A new function gets one entry if a pole has crossed the path, or if something else has happened
// and the value has changed. That entry has every cause, and the whole change. Sliding a mark about
// changes the value smoothly, so by itself that gets no entry. Reversing the line always gets one.
spec fn are_one_entry_or_none(jumps: [Jump], before: Snapshot, after: Snapshot) -> Bool {
  difference = after.value.ratio().minus(before.value.ratio())
  is_due = any cause: Cause {
    happened(cause, before, after)
      and cause is not :moved(_)
      and (cause is :crossed(_, _, _) | :reversed or not difference.top.is_zero())
  }

  if not is_due { return jumps.is_empty() }
  jumps is [jump]
    and jump.change.ratio().is_same(difference)
    and every cause: Cause { jump.causes.has(cause) == happened(cause, before, after) }
}

// The jump when the function has changed, or the line has been reversed.
fn one_entry_or_none(before: Snapshot, after: Snapshot) -> List<Jump> {
  spec difference = after.value.ratio().minus(before.value.ratio())
  claim are_one_entry_or_none(result, before, after)
  claim if is_line_reversed(before, after) or not result.is_empty() {
    total_change(result).is_same(difference)
  }

  causes = causes_between(before, after)
  leading = causes.first_where(cause => cause is not :moved(_)) else return []
  change = after.value.minus(before.value)
  proof ratio.only_zero_is_the_same_as_zero(change.ratio(), difference)
  prove happened(leading, before, after)
  if change.times_pi.is_zero() and not causes.any(cause => cause.is_always_logged()) { return [] }
  [Jump { causes, change }]
}

// A pole that's been placed blows up unless the zeros there cancel it.
spec fn Snapshot.blows_up(self, mark: Mark) -> Bool {
  mark.name.kind == :pole and net_order(@function.marks, mark.at) < 0
}

// Says whether `cause` happened to a mark that's there afterward.
spec fn befell(cause: Cause, mark: Mark, before: Snapshot, after: Snapshot) -> Bool {
  earlier = before.mark_named(mark.name) else return cause == :added(mark.name)
  (blew_up, blows_up) = (before.blows_up(earlier), after.blows_up(mark))
  match cause {
    :crossed(pole, from, to) => pole == mark.name.short()
      and blew_up
      and blows_up
      and before.position_at(earlier.at) == from
      and after.position_at(mark.at) == to
      and from != to
    :cancelled(name) => name == mark.name and blew_up and not blows_up
    :uncovered(name) => name == mark.name and blows_up and not blew_up
    :reordered(name, order) => name == mark.name and order == mark.order and order != earlier.order
    :moved(name) => name == mark.name
      and mark.at != earlier.at
      and blew_up == blows_up
      and (not blows_up or before.position_at(earlier.at) == after.position_at(mark.at))
    :added(_) | :removed(_) | :reversed => false
  }
}

// A mark is said to have moved only if it hasn't crossed the path, been cancelled or been
// uncovered.
pub spec fn happened(cause: Cause, before: Snapshot, after: Snapshot) -> Bool {
  if cause == :reversed { return is_line_reversed(before, after) }
  if cause is :removed(name) {
    before.mark_named(name) is not none and after.mark_named(name) is none
  } else {
    any mark in after.function.marks { befell(cause, mark, before, after) }
  }
}

fn causes_between(before: Snapshot, after: Snapshot) -> List<Cause> {
  claim every cause: Cause { result.has(cause) == happened(cause, before, after) }

  var causes = List<Cause>()
  if is_line_reversed(before, after) { causes.push(:reversed) }
  for i, mark in before.function.marks {
    invariant every cause: Cause {
      causes.has(cause)
        == ((cause == :reversed and is_line_reversed(before, after))
          or any seen in before.function.marks[..i] {
            cause == :removed(seen.name) and after.mark_named(seen.name) is none
          })
    }

    if after.mark_named(mark.name) is none { causes.push(:removed(mark.name)) }
  }

  spec removals = causes
  for i, mark in after.function.marks {
    invariant every cause: Cause {
      causes.has(cause)
        == (removals.has(cause)
          or any seen in after.function.marks[..i] { befell(cause, seen, before, after) })
    }

    earlier = before.mark_named(mark.name) else {
      causes.push(:added(mark.name))
      continue
    }

    if earlier.order != mark.order { causes.push(:reordered(mark.name, mark.order)) }
    match (before.position_if_blowing_up(earlier), after.position_if_blowing_up(mark)) {
      (some(from), some(to)) if from != to => causes.push(:crossed(mark.name.short(), from, to))
      (some(_), none) => causes.push(:cancelled(mark.name))
      (none, some(_)) => causes.push(:uncovered(mark.name))
      else => if earlier.at != mark.at { causes.push(:moved(mark.name)) }
    }
  }

  causes
}

fn Snapshot.mark_named(self, name: Name) -> Mark? {
  claim if result is some(found) {
    found.name == name and @function.marks.has(found)
  } else {
    every mark in @function.marks { mark.name != name }
  }

  @function.marks.first_where(mark => mark.name == name)
}

// This is none for a zero, and for a pole that's been cancelled.
fn Snapshot.position_if_blowing_up(self, mark: Mark) -> Position? {
  claim (result is not none) == @blows_up(mark)
  claim if @blows_up(mark) { result == @position_at(mark.at) }

  if mark.name.kind == :zero or power_at(@function.marks, mark.at) >= 0 { return none }
  @position_at(mark.at)
}
