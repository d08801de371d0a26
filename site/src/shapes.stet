// The three things that can be tossed in, as balls and links. Each is laid out lying flat, with its
// length along x.
import ./ball { Ball }
import ./body { Body, Link }
import ./vector { Vector }

pub table Kind | label: Str     | kilograms: F64 {
  surfer       | "Surfer"       | 65.0
  mattress     | "Air mattress" | 12.0
  sofa         | "Sofa"         | 55.0
}

// The surfer's balls, in order, for someone who lies face up.
pub table Joint  | along: F64 | across: F64 | radius: F64 | is_limb: Bool {
  head           | 0.8        | 0.0         | 0.15        | false
  neck           | 0.56       | 0.0         | 0.11        | false
  left_shoulder  | 0.52       | -0.2        | 0.11        | false
  right_shoulder | 0.52       | 0.2         | 0.11        | false
  left_ribs      | 0.27       | -0.12       | 0.12        | false
  right_ribs     | 0.27       | 0.12        | 0.12        | false
  left_hip       | 0.02       | -0.12       | 0.12        | false
  right_hip      | 0.02       | 0.12        | 0.12        | false
  left_elbow     | 0.58       | -0.52       | 0.09        | true
  right_elbow    | 0.58       | 0.52        | 0.09        | true
  left_hand      | 0.78       | -0.76       | 0.09        | true
  right_hand     | 0.78       | 0.76        | 0.09        | true
  left_thigh     | -0.21      | -0.17       | 0.1         | true
  right_thigh    | -0.21      | 0.17        | 0.1         | true
  left_knee      | -0.44      | -0.22       | 0.1         | true
  right_knee     | -0.44      | 0.22        | 0.1         | true
  left_foot      | -0.88      | -0.32       | 0.1         | true
  right_foot     | -0.88      | 0.32        | 0.1         | true
}

// The mattress is a grid of balls, and so is the sofa's seat. Both are listed a row at a time.
pub const mattress_rows = 8
pub const mattress_columns = 5
const sofa_rows = 6
const sofa_columns = 4

// The four corner balls of a mattress, or of a sofa's seat. The first two are at the same end, and
// the odd ones are along the sofa's back.
pub fn corners(kind: Kind) -> [Size; 4] {
  (rows, columns) = if kind == :sofa {
    (sofa_rows, sofa_columns)
  } else {
    (mattress_rows, mattress_columns)
  }

  [0, columns - 1, (rows - 1) * columns, rows * columns - 1]
}

// Makes a body whose origin is at `place`, turned by `angle` about the vertical.
pub fn build(kind: Kind, place: Vector, angle: F64 = 0.0, velocity: Vector = Vector {}) -> Body {
  shape = match kind {
    :surfer => surfer()
    :mattress => mattress()
    :sofa => sofa()
  }

  balls = shape.balls.map(ball => Ball(place + ball.place().turned(angle), velocity, ball.radius))
  Body(balls, shape.links, kind.kilograms)
}

type Shape { balls: List<Ball> = [], links: List<Link> = [] }

fn Shape.add_ball(edit self, place: Vector, radius: F64) {
  @balls.push(Ball(place, Vector {}, radius))
}

fn Shape.gap(self, first: Size, second: Size) -> F64 {
  @balls[first].place().distance_to(@balls[second].place())
}

// Links two balls at their present distance. `slack` is the share of that by which they may close.
fn Shape.link(edit self, first: Size, second: Size, stiffness: F64, slack: F64 = 0.0) {
  gap = @gap(first, second)
  @links.push(Link { first, second, shortest: gap * (1.0 - slack), longest: gap, stiffness })
}

fn Shape.join(edit self, first: Joint, second: Joint, stiffness: F64, slack: F64 = 0.0) {
  @link(Int(first), Int(second), stiffness, slack: slack)
}

const torso: List<Joint> = [
  :neck, :left_shoulder, :right_shoulder, :left_ribs, :right_ribs, :left_hip, :right_hip,
]

const bones: List<(Joint, Joint)> = [
  (:head, :neck),
  (:left_shoulder, :left_elbow), (:left_elbow, :left_hand),
  (:right_shoulder, :right_elbow), (:right_elbow, :right_hand),
  (:left_hip, :left_thigh), (:left_thigh, :left_knee), (:left_hip, :left_knee),
  (:right_hip, :right_thigh), (:right_thigh, :right_knee), (:right_hip, :right_knee),
  (:left_knee, :left_foot), (:right_knee, :right_foot),
]

// These keep a joint from folding flat, and each gives its slack.
const tendons: List<(Joint, Joint, F64)> = [
  (:head, :left_shoulder, 0.1), (:head, :right_shoulder, 0.1), (:head, :left_ribs, 0.04),
  (:head, :right_ribs, 0.04),
  (:left_shoulder, :left_hand, 0.4), (:right_shoulder, :right_hand, 0.4),
  (:left_hip, :left_foot, 0.25), (:right_hip, :right_foot, 0.25),
  (:left_shoulder, :left_knee, 0.12), (:right_shoulder, :right_knee, 0.12),
  (:left_knee, :right_knee, 0.5),
]

// These are too weak to hold a limb up, but they spread the surfer out again after a tumble.
const muscles: List<(Joint, Joint)> = [
  (:left_hand, :left_hip), (:right_hand, :right_hip), (:left_hand, :right_hand),
  (:left_elbow, :right_elbow), (:left_foot, :right_foot), (:left_foot, :neck), (:right_foot, :neck),
]

fn surfer() -> Shape {
  var shape = Shape {}
  for joint in Joint.all {
    shape.add_ball(Vector { x: joint.along, y: joint.across }, joint.radius)
  }

  for i, joint in torso {
    for other in torso[..i] { shape.join(joint, other, 0.8) }
  }

  for (first, second) in bones { shape.join(first, second, 1.0) }
  for (first, second, slack) in tendons { shape.join(first, second, 0.3, slack: slack) }
  for (first, second) in muscles { shape.join(first, second, 0.001) }
  shape
}

fn Shape.add_grid(edit self, rows: Int, columns: Int, spacing: Vector, radius: F64) {
  for row in 0..rows {
    for column in 0..columns {
      x = F64(row) - F64(rows - 1) / 2.0
      y = F64(column) - F64(columns - 1) / 2.0
      @add_ball(Vector { x: x * spacing.x, y: y * spacing.y }, radius)
    }
  }
}

// Links between neighbors keep it from stretching, and links that span three balls, straight or
// diagonally, let it sag but not curl up.
fn mattress() -> Shape {
  var shape = Shape {}
  shape.add_grid(mattress_rows, mattress_columns, Vector { x: 0.25, y: 0.25 }, 0.16)
  for first in 0..shape.balls.size {
    for second in 0..first {
      gap = shape.gap(first, second)
      if gap < 0.4 { shape.link(first, second, 0.8) }
      if gap.is_near(0.75, 0.01) or gap.is_near(1.06, 0.01) { shape.link(first, second, 0.8) }
    }
  }

  shape
}

// The seat is wide and the back is light, or a sofa with a rider would tip over backward.
fn sofa() -> Shape {
  var shape = Shape {}
  shape.add_grid(sofa_rows, sofa_columns, Vector { x: 0.32, y: 0.27 }, 0.2)
  for x in [-0.92, 0.92] {
    for y in [-0.3, 0.0] { shape.add_ball(Vector { x, y, z: 0.26 }, 0.15) }
  }

  for x in [-0.45, -0.15, 0.15, 0.45, -0.78, 0.78] {
    shape.add_ball(Vector { x, y: 0.42, z: 0.42 }, 0.2)
  }

  // Every ball is braced to the seat's corners and to the two ends of the back.
  anchors = corners(:sofa)[..] + [shape.balls.size - 2, shape.balls.size - 1]
  for i, anchor in anchors {
    for other in 0..shape.balls.size {
      if not anchors[..=i].has(other) { shape.link(anchor, other, 0.9) }
    }
  }

  shape
}
