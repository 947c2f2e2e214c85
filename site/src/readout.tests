import random
import test_tabs { BrowserTab, css, open_tab }

import ./complex { Complex }
import ./helpers { some_scene }
import ./link
import ./steps { adds, comparison, open_scene, reasons, shown_value, square, windings }

with test_tabs

// The function is z²⁴ / (z - 0.5), so the integral is 2πi / 2²⁴. At the square's corners it's over
// 10¹³, so the sampling gives nothing but its rounding errors.
test "where rounding spoils the sampling, each method's row shows its own answer" {
  zeros = List.filled_by(8, index => "z.{index}.0.0.3").join("_")
  tab = open_scene("{zeros}_p.0.500.0.1", path: square)
  expect tab.texts(css(".readout dt")) == ["Adding up residues", "Integrating numerically"]
  expect comparison(tab) == ["3.74507×10⁻⁷i", "−0.00390625 − 0.01367188i"]
  expect shown_value(tab) == "= 3.745×10⁻⁷i"
  expect tab.has_text(css(".verdict"), "rounding spoils the sampling")
  expect tab.count(css(".verdict.agreed")) == 0

  tab.click("Start this one over")
  expect tab.count(css(".verdict.agreed")) == 1
}

// B is well inside, F is cancelled, and G is just 0.1 from the path.
test "the warning names every pole that's too close, and no other" {
  marks = [
    "p.0.2800.0.1", "p.1.0.0.1", "p.2.0.2899.1", "p.3.-2701.0.2", "p.4.0.2899.1",
    "p.5.0.-2800.1", "z.0.0.-2800.1", "p.6.2700.1000.1",
  ]
  tab = open_scene(marks.join("_"), path: square)
  expect reasons(tab) == ["The path is too close to poles A, C+E and D."]
  expect tab.has_text(css(".readout .warnings"), "Keep at least 0.1 away")
  expect shown_value(tab) == "withheld" and tab.count(css(".curve.withheld")) == 1
  expect windings(tab) == ["too close", "+1", "too close", "too close", "+1"]
  expect tab.texts(css(".halo.blamed")) == ["A", "C+E", "D"]
  expect adds(tab).map(share => share == "?") == [true, false, true, true, false]
}

// The function has no poles, and is so large on this path that the sampling is well off 0.
test "the verdict doesn't contradict the two rows above it" {
  tab = open_scene(List.filled_by(8, index => "z.{index}.500.300.3").join("_"), path: square)
  rows = comparison(tab)
  expect rows[0] == "0" and rows[1] != "0" and tab.has_text(css(".verdict"), "They differ")
}

test "the numerical row keeps a small part that the sampling got right" {
  poles = "p.0.3450.1100.3_p.1.3450.1100.1_p.2.-1750.800.2_p.3.3450.1100.3_p.4.-1450.-1100.3"
    + "_p.5.3450.1100.3_p.6.-2200.-2650.3"
  zeros = "z.0.-2550.-1650.3_z.1.0.500.1_z.2.2150.1100.1_z.3.1450.1250.2_z.4.-1150.-1050.2"
  path = "c.215.-2069_s.2015.2368_s.3555.1130_s.-426.1868_s.1989.10_s.-2926.438"
  tab = open_scene("{poles}_{zeros}", path: path)
  rows = comparison(tab)
  expect rows[0] == "8.44754×10⁻⁶ − 2.479583×10⁻⁶i" and tab.has_text(css(".verdict"), "They agree")
  expect rows[1].ends_with("×10⁻⁶i")
}

// Reads a number such as "−2.5×10⁻⁷".
fn read_real(text: Str) -> F64 {
  var plain = text.replace("−", "-").replace("×10", "e").replace("⁻", "-")
  for digit, raised in ["⁰", "¹", "²", "³", "⁴", "⁵", "⁶", "⁷", "⁸", "⁹"] {
    plain = plain.replace(raised, "{digit}")
  }

  plain.to_float() else panic("that's no number")
}

fn read_complex(text: Str) -> Complex {
  var number = Complex {}
  for part in text.replace(" + ", " ").replace(" − ", " −").words() {
    if part.strip_suffix("i") is some(size) {
      number.im = read_real(if size is "" | "−" { "{size}1" } else { size })
    } else {
      number.re = read_real(part)
    }
  }

  number
}

test "the difference that's stated is the one between the two rows, and decides the verdict" {
  set_time_limit(120s)
  tab = open_tab("/")
  var dice = random.new(1), agreed = 0, differed = 0
  for _ in 0..80 {
    tab.visit("/#{link.encode(some_scene(edit dice))}")
    [by_residues, by_sampling] = comparison(tab).map(read_complex) else continue
    sentence = tab.texts(css(".verdict"))[0]
    number = sentence.words().list().first_where(word => word[0].is_digit()) else panic("no number")
    stated = read_real(number[..number.size - 1])

    // The rows are rounded to seven digits, and the difference to two.
    rounding = 1e-6 * max(by_residues.abs(), by_sampling.abs()) + 0.05 * stated
    expect (by_residues - by_sampling).abs().is_near(stated, rounding)
    limit = 1e-7 * max(by_residues.abs(), 1.0)
    if sentence.starts_with("They agree.") {
      agreed += 1
      expect stated <= 1.05 * limit
    } else {
      differed += 1
      expect stated >= 0.95 * limit
    }
  }

  expect agreed > 0 and differed > 0
}
