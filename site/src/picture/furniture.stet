// Paints the air mattress and the sofa.
import ./dye { Dye }
import ./easel { Easel }
import ../body { Body }
import ../shapes { mattress_columns, mattress_rows }
import ../vector { Vector, up }

const stripes = [Dye(0x35e0e8), Dye(0xf2fbff)]

// Each column of balls is one tube of air.
pub fn paint_mattress(easel: Easel, body: Body) {
  tubes = List.filled_by(mattress_columns, column => {
    (
      column,
      List.filled_by(mattress_rows, row => body.balls[row * mattress_columns + column].place()),
    )
  })

  for (column, tube) in tubes.sorted_by(((_, tube)) => -tube[3].distance_to(easel.camera.eye)) {
    dye = stripes[column % 2]
    easel.limb(tube, 0.3, dye.lit(0.6))
    easel.limb(tube.map(place => place + up * 0.03), 0.23, dye.lit(0.92))
    easel.limb(tube.map(place => place + up * 0.08), 0.05, "#ffffffb0")
  }
}

const velvet = Dye(0xff6b4a)
const cushion = Dye(0xffa05c)

// A box of upholstery, in the sofa's own directions: along it, toward its back, and up.
data Block { low: Vector, high: Vector, is_cushion: Bool = false }

fn block(x: (F64, F64), y: (F64, F64), z: (F64, F64), is_cushion: Bool = false) -> Block {
  Block {
    low: Vector { x: x.0, y: y.0, z: z.0 },
    high: Vector { x: x.1, y: y.1, z: z.1 },
    is_cushion,
  }
}

const base = block((-1.02, 1.02), (-0.52, 0.56), (-0.16, 0.02))
const back = block((-1.02, 1.02), (0.3, 0.56), (0.02, 0.65))

const arms = [
  block((-1.02, -0.82), (-0.52, 0.3), (0.02, 0.38)),
  block((0.82, 1.02), (-0.52, 0.3), (0.02, 0.38)),
]

const seats = [-0.52, 0.0, 0.52].map(
  x => block((x - 0.22, x + 0.22), (-0.52, 0.26), (0.05, 0.16), is_cushion: true)
)

const pillows = [-0.52, 0.0, 0.52].map(
  x => block((x - 0.22, x + 0.22), (0.22, 0.29), (0.23, 0.6), is_cushion: true)
)

// The sofa's own directions, in the hall's.
type Frame { origin: Vector, x: Vector, y: Vector, z: Vector }

fn Frame.of(sofa: Body) -> Frame {
  [a, b, c, d] = shapes.corners(:sofa).map(corner => sofa.balls[corner].place())
    else panic("a seat has four corners")
  (x, y) = ((c + d - a - b).unit(), (b + d - a - c).unit())
  Frame { origin: (a + b + c + d) / 4.0, x, y, z: x.cross(y) }
}

fn Frame.turn(self, local: Vector) -> Vector { @x * local.x + @y * local.y + @z * local.z }

fn Frame.local(self, place: Vector) -> Vector {
  offset = place - @origin
  Vector { x: offset.dot(@x), y: offset.dot(@y), z: offset.dot(@z) }
}

// A sofa is painted in two goes, so that someone who lies on it can come between them.
pub type Half = far | near

pub fn paint_sofa(easel: Easel, body: Body, half: Half) {
  frame = Frame.of(body)
  (far, near) = sort_blocks(frame.local(easel.camera.eye))
  for piece in (if half == :far { far } else { near }) { paint_block(easel, frame, piece) }
}

// The blocks that are behind the seat's occupant and those in front, each from back to front.
fn sort_blocks(eye: Vector) -> (List<Block>, List<Block>) {
  (far_arm, near_arm) = if eye.x > 0.0 { (arms[0], arms[1]) } else { (arms[1], arms[0]) }
  middle =
    seats.sorted_by(seat => seat.low.x * eye.x) + pillows.sorted_by(pillow => pillow.low.x * eye.x)
  var far: List<Block> = [far_arm] + middle, near: List<Block> = [near_arm]
  if eye.y < back.low.y { far.insert(0, back) } else { near.push(back) }
  if eye.z > base.high.z { far.insert(0, base) } else { near.push(base) }
  (far, near)
}

const axes = [Vector { x: 1.0 }, Vector { y: 1.0 }, Vector { z: 1.0 }]
const lamp = Vector { x: 0.3, y: -0.35, z: 0.88 }

fn paint_block(easel: Easel, frame: Frame, piece: Block) {
  center = frame.origin + frame.turn(piece.low.toward(piece.high, 0.5))
  halves = axes.map(axis => frame.turn(axis) * (axis.dot(piece.high - piece.low) / 2.0))
  for i in 0..3 {
    out = if easel.camera.faces(center, halves[i]) { halves[i] } else { -halves[i] }
    (middle, u, v) = (center + out, halves[(i + 1) % 3], halves[(i + 2) % 3])
    corners = [middle + u + v, middle + u - v, middle - u - v, middle - u + v, middle + u + v]
    light = 0.72 + 0.3 * out.unit().dot(lamp)
    color = if piece.is_cushion { cushion.lit(light) } else { velvet.lit(light) }

    // A thick edge rounds the corners off.
    easel.panel(corners, color)
    easel.limb(corners, 0.06, color)
  }
}
