#!/usr/bin/env python3
"""Plants mistakes in a copy of the project, one at a time, and checks that each is caught.

Run it from the project's top. Any arguments pick the mistakes whose titles have those words.
"""
import shutil
import subprocess
import sys
import tempfile
from pathlib import Path

# Each has a title, a module, a text and its replacement, and then what has to catch it. That's a
# file of tests, or else the function whose claims are to be proved.
MISTAKES = [
    # Each of these once got past every check.
    ("the numerical row shows the sum of residues", "readout",
     "by_sampling.without_noise()", "@sum", "readout.tests"),
    ("the warning names only the first pole", "readout",
     "wording.poles(why.too_close)", "wording.poles(why.too_close[..1])", "readout.tests"),
    ("a hop between lobes isn't logged", "jumps",
     "if from != to =>", "if from.level().abs() != to.level().abs() =>", "jumps.tests",
     "causes_between"),
    ("agreement is too loose", "wording",
     "agreement = 1e-7", "agreement = 1e-2", "wording.tests"),
    ("a pole that's too close isn't lit", "plane",
     "class.blamed={@role == :blamed}", "class.blamed={term.half_turns() == 9}", "pointer.tests"),
    ("the zone is drawn too large", "plane",
     "length(clearance.radius)", "length(2 * clearance.radius)", "pointer.tests"),
    ("leaving the window doesn't cancel a drag", "pointer",
     '["blur"])\n    cancel()', '["blur"])', "pointer.tests"),
    ("the walker stops short", "walk",
     "bench.path[edges % bench.path.size]", "bench.path[min(edges, bench.path.size - 1)]",
     "walk.tests"),

    # The value.
    ("a share has the wrong sign", "reading",
     "Gaussian(0, half_turns)", "Gaussian(0, -half_turns)", "contribution"),
    ("the sum leaves out an eighth pole", "reading",
     "sum_of(terms), integrate", "sum_of(terms[..min(terms.size, 7)]), integrate", "Reading.new"),

    # The log.
    ("a jump's size ignores where it began", "jumps",
     "(to.level() - from.level())\n", "to.level()\n", "crossings"),
    ("a new function's jump is backward", "jumps",
     "after.value.minus(before.value)", "before.value.minus(after.value)", "one_entry_or_none"),
    ("a full log drops its newest", "jumps",
     "@jumps.remove_range(0, max(@jumps.size - most_kept, 0))",
     "@jumps.truncate(min(@jumps.size, most_kept))", "JumpLog.record"),

    # The real line.
    ("the arc adds the same below as above", "closing",
     "pi_i_times(turn * residue_total)", "pi_i_times(along.direction() * residue_total)",
     "closing.tests", "closing_for"),
    ("a pole with no choice can pinch the path", "line",
     "chosen.has(:unset)", "chosen.all(choice => choice == :unset)", "line.tests", "Line.standing"),
    ("the sampling stops short of infinity", "quadrature",
     "middle + tails(factors)", "middle + tails(factors) * 0.999", "quadrature.tests"),
    ("a detour swallows its neighbor", "detours", ".sqrt() / 2.0", ".sqrt() * 2.0", "detours.tests"),
    ("the switch keeps a withheld value's log", "worksheet",
     "{ @log = JumpLog() }", "{ @log.clear() }", "worksheet.tests", "Worksheet.show"),

    ("PV needs every pole to be on the path", "readout",
     "terms.any(term =>", "terms.all(term =>", "real_line.tests"),

    # Circling a pole.
    ("a cancelled pole is in a circle's way", "circling",
     "power_at(placed, at) < 0", "power_at(placed, at) <= 0", "circling.tests", "other_poles"),
    ("a circle shrinks too soon at the top", "contour",
     "center.y.abs() + ring_rise(radius)", "center.y.abs() + radius", "circling.tests"),
    ("a circle keeps the old path's direction", "scene",
     "contour: circle_around(pole.at, @marks)",
     "contour: Contour { ..circle_around(pole.at, @marks), is_reversed: @contour.is_reversed }",
     "circle_it.tests", "Scene.circled"),
    ("O circles a zero", "commands",
     "if name.kind == :pole { bench.scene.mark(name) } else { none }", "bench.scene.mark(name)",
     "circle_it.tests"),

    # The pen.
    ("a drawn path's turns aren't checked", "sketch",
     "if passes_alike(drawn.path(), stroke, poles) {", "if drawn.handles.size > 3 {",
     "contour_along"),
    ("a loop is promised its value only from 0.201", "sketch",
     "safe_distance = 200", "safe_distance = 201", "sketch.tests"),
    ("a span that's too close isn't mended", "tracing",
     "edge_grazes(curve[i - 1], curve[i], pole)", "edge_grazes(curve[0], curve[0], pole)",
     "sketch.tests"),

    # The selection.
    ("a key selects the piece that has the focus", "plane",
     "on.focus={bench.select(piece)}",
     "on.focus={bench.select(piece)}\n    on.keydown={bench.select(piece)}", "selection.tests"),
    ("undo keeps a handle's number", "scene",
     "try @contour.same_handle_in(other.contour, index)",
     "@contour.same_handle_in(other.contour, index) else index", "selection.tests"),
    ("taps go between just two pieces", "grip",
     "(turn + 1) % stack.size", "(turn + 1) % min(stack.size, 2)", "selection.tests"),

    # From the scene to the page.
    ("reversing leaves the old path", "worksheet",
     "next.contour != @scene.contour", "next.contour.handles != @scene.contour.handles",
     "Worksheet.show"),
    ("a cancelled drag empties the log", "bench",
     "show(before)", "start_afresh(before)", "sessions.tests"),
    ("starting over keeps the log", "bench",
     "@history.record(@scene) }\n  start_afresh(next)", "@history.record(@scene) }\n  show(next)",
     "lesson.tests"),

    # The controls and the words.
    ("the magnet reaches too far", "grip", "magnet_steps = 140", "magnet_steps = 150", "grip.tests"),
    ("a typed place is rounded down", "inspector", ".round().to_int", ".floor().to_int",
     "inspector.tests"),
    ("the down arrow moves up", "commands", "move(piece, 0, -step)", "move(piece, 0, step)",
     "keyboard.tests"),
    ("the log is numbered backward", "jump_list",
     "value={bench.jump_count - age}", "value={age + 1}", "jump_list.tests"),
    ("an uncovered pole is called cancelled", "wording",
     "is no longer cancelled.", "was cancelled.", "jump_list.tests"),
    ("a half-cancelled pole is labelled cancelled", "plane",
     "power_at(bench.scene.marks, mark.at) * mark.power() <= 0",
     "power_at(bench.scene.marks, mark.at) != mark.power()", "pointer.tests"),
]


def stet(folder, *words):
    return subprocess.run(["stet", *words], cwd=folder, capture_output=True).returncode == 0


def passes(folder, check):
    if check.endswith(".tests"):
        return stet(folder, "test", f"site/src/{check}")
    return stet(folder, "prove", check)


def problem_with(folder, module, right, wrong, checks):
    file = folder / f"site/src/{module}.stet"
    source = file.read_text()
    if source.count(right) != 1:
        return "its text isn't there just once"
    if not all(passes(folder, check) for check in checks):
        return "its check fails without it"

    file.write_text(source.replace(right, wrong))
    try:
        if not stet(folder, "check"):
            return "it doesn't compile"
        missed = [check for check in checks if passes(folder, check)]
        return f"it got past {' and '.join(missed)}" if missed else None
    finally:
        file.write_text(source)


def main():
    problems = 0
    with tempfile.TemporaryDirectory() as name:
        folder = Path(name)
        for file in subprocess.check_output(["git", "ls-files"], text=True).splitlines():
            (folder / file).parent.mkdir(parents=True, exist_ok=True)
            shutil.copy(file, folder / file)

        for title, module, right, wrong, *checks in MISTAKES:
            if sys.argv[1:] and not any(words in title for words in sys.argv[1:]):
                continue
            problem = problem_with(folder, module, right, wrong, checks)
            print(f"FAILED: {title}: {problem}" if problem else f"caught: {title}", flush=True)
            problems += problem is not None

    return 1 if problems else 0


if __name__ == "__main__":
    sys.exit(main())
