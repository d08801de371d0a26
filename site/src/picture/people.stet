// Paints a member of the audience.
import ./dye { Dye }
import ./easel { Easel }
import ./looks { Look }
import ../person { Arm, Person, Side }
import ../vector { Vector, up }

const trousers = "#17132b"
const eyes = "#1a1020"
const mouth = "#45142b"

pub fn paint(easel: Easel, person: Person, look: Look, light: F64) {
  is_left_near = easel.camera.faces(person.feet, person.leftward())
  (near, far) = if is_left_near { (Side.left, Side.right) } else { (Side.right, Side.left) }
  paint_arm(easel, person, far, look, light)
  paint_trunk(easel, person, look, light)
  paint_head(easel, person, look, light)
  paint_arm(easel, person, near, look, light)
}

fn paint_trunk(easel: Easel, person: Person, look: Look, light: F64) {
  size = person.height
  spine = spine_of(person)
  (sitting, kneeling) = if person.intent.is_helping { (0.0, 0.45) } else { (0.5, 0.9) }
  hips = person.collar() - spine * (size * 0.3) - person.facing * (person.crouch * sitting)
  knees = hips.toward(person.feet, 0.5) + person.facing * (0.02 + person.crouch * kneeling)
  apart = person.leftward() * (size * 0.06)
  legs = [person.feet + apart * 1.4, knees + apart, hips, knees - apart, person.feet - apart * 1.4]
  easel.limb(legs, size * 0.085, trousers)
  easel.limb(
    [hips + spine * 0.06, person.collar() - spine * (size * 0.05)],
    size * 0.2,
    look.shirt(light),
  )
}

// The way from the hips to the head. The lower a helper squats, the further over they bend.
fn spine_of(person: Person) -> Vector {
  bend = if person.intent.is_helping { person.crouch / person.height * 2.4 } else { 0.0 }
  up * bend.cos() + person.facing * bend.sin()
}

test "a helper in a full squat bends over by about a radian, and anyone else stays upright" {
  var person = Person { ..Person(1.7, Vector {}), crouch: 0.71 }
  expect spine_of(person) == up
  person.intent.is_helping = true
  expect spine_of(person).distance_to(Vector { x: 0.84, z: 0.54 }) < 0.01
}

// The face is a ball set into the hair, on the side that the person is looking toward.
fn paint_head(easel: Easel, person: Person, look: Look, light: F64) {
  head = person.collar() + spine_of(person) * person.collar().distance_to(person.head())
  (gaze, radius) = (person.gaze.unit(), person.height * 0.04 + 0.052)
  face = head + (gaze * 0.28 - up * 0.12) * radius
  is_turned_away = gaze.dot((easel.camera.eye - head).unit()) < -0.45
  if is_turned_away { easel.ball(face, radius * 0.86, look.skin(light)) }
  paint_hair(easel, head + (up * 0.12 - gaze * 0.12) * radius, gaze, radius, look, light)
  if is_turned_away { return }

  easel.ball(face, radius * 0.86, look.skin(light))
  for side in Side.all {
    outward = (gaze + up.cross(gaze).unit() * (side.sign * 0.5) + up * 0.25).unit()
    if easel.camera.faces(face, outward) {
      easel.ball(face + outward * (radius * 0.7), radius * 0.13, eyes)
    }
  }

  // Mouths fall open at the sight of something coming.
  if person.intent.readiness > 0.5 and easel.camera.faces(face, gaze) {
    easel.ball(face + (gaze - up * 0.55).unit() * (radius * 0.66), radius * 0.19, mouth)
  }
}

fn paint_hair(easel: Easel, crown: Vector, gaze: Vector, radius: F64, look: Look, light: F64) {
  match look.hairdo {
    :short => easel.ball(crown, radius, look.hair(light))
    :curls => easel.ball(crown + up * (radius * 0.15), radius * 1.25, look.hair(light))
    :long =>
      easel.limb([crown, crown - (up + gaze.flat() * 0.4) * radius], radius * 2.0, look.hair(light))
    :bun => {
      easel.ball(crown, radius, look.hair(light))
      easel.ball(crown + (up * 0.9 - gaze * 0.7) * radius, radius * 0.5, look.hair(light))
    }
  }
}

fn paint_arm(easel: Easel, person: Person, side: Side, look: Look, light: F64) {
  (shoulder, palm) = (person.shoulder(side), person.arm(side).palm)
  elbow = elbow_of(person, side)

  // An arm that's bearing weight catches the light, so it can be told from those that are waiting.
  is_working = person.arm(side).force.z > 0.0
  skin = look.skin(if is_working { 1.0 } else { light * 0.8 })
  easel.limb([shoulder, elbow, palm], 0.062, skin)
  easel.limb([shoulder, shoulder.toward(elbow, 0.6)], 0.1, look.shirt(light + 0.15))
  if palm.z < shoulder.z and person.arm(side).is_fresh() and not person.intent.is_helping { return }

  easel.ball(palm, if is_working { 0.062 } else { 0.05 }, skin)
  wrist = palm + (elbow - palm).unit() * 0.095
  easel.ball(
    wrist,
    0.034,
    wristband(person.arm(side)).lit(if is_working { 1.0 } else { light * 0.85 }),
  )
}

const wristbands = [Dye(0x5ee7ff), Dye(0xffd83d), Dye(0xff3b4e)]

// Each wristband glows blue on a fresh arm, yellow as it tires, and red when it needs relief.
fn wristband(arm: Arm) -> read Dye {
  wristbands[if arm.is_fresh() { 0 } else if arm.is_tired() { 2 } else { 1 }]
}

expect [1.0, 0.5, 0.2].map(energy => "{wristband(Arm { energy }).lit(1.0)}")
  == ["#5ee7ff", "#ffd83d", "#ff3b4e"]

// The two halves of an arm keep their lengths, so the elbow swings out as the palm comes in.
fn elbow_of(person: Person, side: Side) -> Vector {
  (shoulder, palm) = (person.shoulder(side), person.arm(side).palm)
  (line, reach) = (palm - shoulder, person.reach())
  bulge = max(reach * reach - line.dot(line), 0.0).sqrt() / 2.0
  outward = person.leftward() * side.sign + person.facing * (line.z / reach) - up * 0.4
  shoulder.toward(palm, 0.5) + line.cross(outward).cross(line).unit() * (bulge * 0.8)
}
