// One member of the audience: their build, their stance and their two arms.
import ./ball { gravity, tick_seconds }
import ./hall { aisle, stage_edge, width }
import ./vector { Vector, stageward }

pub table Side | sign: F64 {
  left         | 1.0
  right        | -1.0
}

pub data Arm {
  palm: Vector = Vector {},
  velocity: Vector = Vector {},
  energy: F64 = 1.0,          // From 1 for a fresh arm to 0 for a spent one.
  force: Vector = Vector {},  // How it pushes on its spot, in newtons.
}

// A tired arm gives way to a fresh one, and then stays down until it's fresh itself.
pub fn Arm.is_tired(self) -> Bool { @energy < 0.35 }
pub fn Arm.is_fresh(self) -> Bool { @energy > 0.65 }

// What someone means to do. It's decided now and then, and their body follows it smoothly.
pub data Intent {
  gaze: Vector = stageward,
  readiness: F64 = 0.0,  // From 0 with nothing coming, to 1 with free hands up and waiting.
  sway: F64 = 0.0,       // How far raised hands lean toward the stage.
  crouch: F64 = 0.0,
  jump: F64 = 0.0,  // The speed at which to leave the floor.
  walk: Vector = Vector {},
  is_hurried: Bool = false,  // Whether there's more than one thing to carry nearby.
  is_helping: Bool = false,  // Whether they're bending over a fallen surfer.
}

pub data Person {
  height: F64,
  keenness: F64,  // From 0 for someone who came along with a friend, to 1 for a devoted fan.
  home: Vector,
  feet: Vector,
  rise: F64 = 0.0,  // Upward speed, during a jump.
  facing: Vector = stageward,
  gaze: Vector = stageward,
  crouch: F64 = 0.0,     // How far the shoulders are below their standing height.
  is_here: Bool = true,  // Someone who has left keeps their number, so that they can come back.
  arms: [Arm; 2] = [Arm {}, Arm {}],
  intent: Intent = Intent {},
}

pub fn Person.new(height: F64, feet: Vector, keenness: F64 = 0.0) -> Person {
  var person = Person { height, keenness, home: feet, feet }
  for side in Side.all { person.arms[Int(side)].palm = person.hanging_palm(side) }
  person
}

pub fn Person.arm(self, side: Side) -> read Arm { @arms[Int(side)] }
pub fn Person.reach(self) -> F64 { @height * 0.52 }
pub fn Person.leftward(self) -> Vector { Vector { x: -@facing.y, y: @facing.x } }

// The point between the shoulders.
pub fn Person.collar(self) -> Vector { @feet + Vector { z: @height * 0.8 - @crouch } }

pub fn Person.head(self) -> Vector { @collar() + Vector { z: @height * 0.115 } }
pub fn Person.load(self) -> F64 { @arms[0].force.z + @arms[1].force.z }

pub fn Person.shoulder(self, side: Side) -> Vector {
  @collar() + @leftward() * (side.sign * @height * 0.1)
}

pub fn Person.can_reach(self, side: Side, place: Vector) -> Bool {
  @is_here and @shoulder(side).distance_to(place) <= @reach()
}

pub fn Person.hanging_palm(self, side: Side) -> Vector {
  @shoulder(side) + (@facing * 0.25 + @leftward() * (side.sign * 0.1)).at_height(-0.85) * @reach()
}

// Where a hand with no spot would like to be. It goes up and out to meet whatever is coming.
pub fn Person.idle_palm(self, side: Side) -> Vector {
  if @intent.is_helping { return @shoulder(side) + @gaze * (@reach() * 0.6) }
  if @intent.readiness == 0.0 or not @arm(side).is_fresh() { return @hanging_palm(side) }
  out = @gaze.flat() * 0.2 + @leftward() * (side.sign * 0.15) + stageward * @intent.sway
  @hanging_palm(side).toward(@shoulder(side) + out.at_height(0.8) * @reach(), @intent.readiness)
}

// Nobody stands closer than this to a wall or the stage.
const elbow_room = 0.2

// Turns, bends, walks and jumps for one tick.
pub fn Person.follow_intent(edit self) {
  // Whatever someone means to do, they don't end up in a wall or in the stage.
  claim not (@feet.x <= -aisle or @feet.x >= stage_edge)
  claim not (@feet.y <= -aisle or @feet.y >= width + aisle)

  @gaze = @gaze.toward(@intent.gaze, 9.0 * tick_seconds)

  // The shoulders turn with the head, but only a helper's so far as to face away from the stage.
  ahead = if @intent.is_helping {
    @gaze.flat().unit() * 2.0
  } else {
    @gaze.flat() + stageward * 1.05
  }

  @facing = @facing.toward(ahead, 5.0 * tick_seconds).unit()
  @crouch += (@intent.crouch - @crouch) * 7.0 * tick_seconds
  @rise = if @feet.z > 0.0 { @rise - gravity * tick_seconds } else { @intent.jump }
  @feet += @intent.walk.at_height(@rise) * tick_seconds
  @feet.x = @feet.x.clamp(elbow_room - aisle, stage_edge - elbow_room)
  @feet.y = @feet.y.clamp(elbow_room - aisle, width + aisle - elbow_room)
  @feet.z = max(@feet.z, 0.0)
}

// Whether a palm has arrived at a spot, and can bear weight there.
pub fn Person.touches(self, side: Side, spot: Vector) -> Bool {
  @can_reach(side, spot) and @arm(side).palm.distance_to(spot) <= 0.06
}

// Lets a free palm follow `aim` for one tick, on a spring that overshoots a little.
pub fn Person.swing(edit self, side: Side, aim: Vector) {
  Arm { palm, velocity, .. } = @arm(side)
  next = velocity + ((aim - palm) * 110.0 - velocity * 11.0) * tick_seconds
  @put_palm(side, palm + next * tick_seconds)
  @arms[Int(side)].velocity = next
}

// Moves a palm straight at a spot that's moving at `speed`, and gains on it by at least 9 m/s.
pub fn Person.reach_for(edit self, side: Side, spot: Vector, speed: F64) {
  palm = @arm(side).palm
  @put_palm(side, palm + (spot - palm).limited_to((speed + 9.0) * tick_seconds))
  @arms[Int(side)].velocity = Vector {}
}

pub fn Person.set_height(edit self, height: F64) {
  @height = height
  for side in Side.all { @put_palm(side, @arm(side).palm) }
}

// Every move of a palm goes through here, so no arm is ever stretched.
fn Person.put_palm(edit self, side: Side, place: Vector) {
  shoulder = @shoulder(side)
  @arms[Int(side)].palm = shoulder + (place - shoulder).limited_to(@reach())
}
