// The poles and zeros that a person has placed, and the rational function that they make.
import ./grid { Point }

// There can be this many poles, and as many zeros.
pub const most_of_a_kind = 8
pub const highest_order = 3

const pole_letters = "ABCDEFGH"

pub type Kind = pole | zero
pub type Index = Int where 0 <= it < most_of_a_kind
pub type Order = Int where 1 <= it <= highest_order

pub data Name { kind: Kind, index: Index }
pub data Mark { name: Name, at: Point, order: Order = 1 }

// Poles have letters, and zeros have numbers.
pub fn Name.short(self) -> Text {
  if @kind == :pole { pole_letters[@index..@index + 1] } else { "{@index + 1}" }
}

pub fn Name.full(self) -> Text { "{@kind.name} {@short()}" }

// A mark multiplies the function by (z - at) to this power.
pub fn Mark.power(self) -> Int {
  if @name.kind == :zero { @order } else { -@order }
}

// The zeros at a place less the poles there, with each counted by its order.
pub spec fn net_order(marks: [Mark], at: Point) -> Int {
  marks.sum(mark => if mark.at == at and mark.name.kind == :zero { mark.order } else { 0 })
    - marks.sum(mark => if mark.at == at and mark.name.kind == :pole { mark.order } else { 0 })
}

pub fn power_at(marks: [Mark], at: Point) -> Int {
  claim result == net_order(marks, at)

  marks.sum(mark => if mark.at == at { mark.power() } else { 0 })
}

// A function in lowest terms. It's the product of (z - place) to each power.
pub type Factors = Map<Point, Int>

pub fn factors(marks: [Mark]) -> Factors {
  claim every at: Point {
    result.get(at) == if net_order(marks, at) == 0 { none } else { some(net_order(marks, at)) }
  }

  var found = Factors()
  for i, mark in marks {
    invariant every at, power in found { power == net_order(marks, at) and power != 0 }
    invariant every seen in marks[..i] { net_order(marks, seen.at) == 0 or found.has(seen.at) }

    power = power_at(marks, mark.at)
    if power != 0 { found[mark.at] = power }
  }

  found
}

// Marks of one kind that share a place act as one, which has a name such as "A+C".
pub fn names_at(marks: [Mark], at: Point, kind: Kind) -> Text {
  stack = marks.filter(mark => mark.at == at and mark.name.kind == kind)
  stack.map(mark => mark.name.short()).sorted().join("+")
}

// Wherever the two are in the list, the function is the same as if neither were there.
pub proof fn a_pole_and_a_zero_cancel(a: [Mark], one: Mark, b: [Mark], other: Mark, c: [Mark]) {
  require one.name.kind != other.name.kind and one.at == other.at and one.order == other.order
  claim every at: Point {
    net_order(a + [one] + b + [other] + c, at) == net_order(a + b + c, at)
  }
}
