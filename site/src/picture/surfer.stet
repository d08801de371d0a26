// Paints a crowd surfer, over the balls that they're made of.
import math
import ./easel { Easel }
import ../body { Body }
import ../shapes { Joint }
import ../vector { Vector }

data Outfit { shirt: Str, shorts: Str, skin: Str, hair: Str }

const outfits = [
  Outfit { shirt: "#ffd83d", shorts: "#29b6f6", skin: "#ffd2b0", hair: "#e2562b" },
  Outfit { shirt: "#7dffb2", shorts: "#ff5fa2", skin: "#a96c45", hair: "#2a1a22" },
  Outfit { shirt: "#ff8a3d", shorts: "#f4f1ff", skin: "#e8ae83", hair: "#ffe58a" },
  Outfit { shirt: "#ffffff", shorts: "#ff4d4d", skin: "#c98d62", hair: "#45d5ff" },
]

const ink = "#1a1020"

type Part = head | torso | arm(Joint, Joint, Joint) | leg(Joint, Joint, Joint)

// Each part, with the joint that says how far away it is.
const parts: List<(Part, Joint)> = [
  (:head, :head),
  (:torso, :neck),
  (:arm(:left_shoulder, :left_elbow, :left_hand), :left_elbow),
  (:arm(:right_shoulder, :right_elbow, :right_hand), :right_elbow),
  (:leg(:left_hip, :left_knee, :left_foot), :left_knee),
  (:leg(:right_hip, :right_knee, :right_foot), :right_knee),
]

type Surfer { easel: Easel, body: read Body, outfit: read Outfit }

pub fn paint(easel: Easel, body: Body, number: Int) {
  surfer = Surfer { easel, body, outfit: outfits[number % outfits.size] }
  for (part, _) in parts.sorted_by(
    ((_, joint)) => -surfer.at(joint).distance_to(easel.camera.eye)
  ) {
    match part {
      :head => surfer.paint_head()
      :torso => surfer.paint_torso()
      :arm(shoulder, elbow, hand) => surfer.paint_arm(shoulder, elbow, hand)
      :leg(hip, knee, foot) => surfer.paint_leg(hip, knee, foot)
    }
  }
}

fn Surfer.at(self, joint: Joint) -> Vector { @body.balls[Int(joint)].place() }
fn Surfer.rightward(self) -> Vector { (@at(:right_shoulder) - @at(:left_shoulder)).unit() }
fn Surfer.headward(self) -> Vector { (@at(:head) - @at(:neck)).unit() }
fn Surfer.forward(self) -> Vector { @headward().cross(@rightward()).unit() }

fn Surfer.outlined(self, places: [Vector], thickness: F64, color: Str) {
  @easel.limb(places, thickness + 0.04, ink)
  @easel.limb(places, thickness, color)
}

fn Surfer.paint_torso(self) {
  (left, right) = (@at(:left_shoulder), @at(:right_shoulder))
  (left_hip, right_hip) = (@at(:left_hip), @at(:right_hip))
  outline = [
    left.toward(right, 0.15), left.toward(right, 0.85), @at(:right_ribs), right_hip, left_hip,
    @at(:left_ribs), left.toward(right, 0.15),
  ]

  @outlined(outline, 0.2, @outfit.shirt)
  @easel.panel(outline, @outfit.shirt)
  @easel.limb([left_hip, right_hip], 0.21, @outfit.shorts)
}

fn Surfer.paint_arm(self, shoulder: Joint, elbow: Joint, hand: Joint) {
  @outlined([@at(shoulder), @at(elbow), @at(hand)], 0.11, @outfit.skin)
  @easel.ball(@at(hand), 0.075, @outfit.skin)
  @easel.limb([@at(shoulder), @at(shoulder).toward(@at(elbow), 0.4)], 0.17, @outfit.shirt)
}

fn Surfer.paint_leg(self, hip: Joint, knee: Joint, foot: Joint) {
  @outlined([@at(hip), @at(knee), @at(foot)], 0.14, @outfit.skin)
  @easel.limb([@at(hip), @at(hip).toward(@at(knee), 0.7)], 0.21, @outfit.shorts)
  @outlined([@at(foot), @at(foot) + @forward() * 0.13], 0.14, "#ffffff")
}

const head_radius = 0.19

fn Surfer.paint_head(self) {
  head = @at(:head) + @forward() * 0.04
  toward_camera = (@easel.camera.eye - head).unit()
  crown = head + (@headward() - @forward() * 0.6) * 0.05
  @easel.ball(crown, head_radius + 0.025, ink)
  @easel.ball(head, head_radius + 0.01, ink)
  @easel.ball(crown, head_radius + 0.005, @outfit.hair)
  if @forward().dot(toward_camera) < -0.3 { return }

  @easel.ball(head, head_radius - 0.01, @outfit.skin)
  @paint_face(head, (@forward() * 0.5 + toward_camera).unit())
}

// The surfer is having the time of their life, and turns a little to show the camera.
fn Surfer.paint_face(self, head: Vector, gaze: Vector) {
  across = gaze.cross(@headward()).unit() * head_radius
  above = across.cross(gaze)
  middle = head + gaze * (head_radius * 0.75)
  for side in [-1.0, 1.0] {
    eye = middle + across * (side * 0.36) + above * 0.15
    @easel.limb([eye - across * 0.15, eye + above * 0.17, eye + across * 0.15], 0.022, ink)
  }

  grin = List.filled_by(7, i => {
    angle = F64(i) * math.pi / 6.0
    middle + across * (angle.cos() * 0.46) - above * (0.12 + angle.sin() * 0.5)
  })

  @easel.panel(grin, "#8c1d3f")
  @easel.limb([grin[0].toward(grin[5], 0.13), grin[6].toward(grin[1], 0.13)], 0.025, "#ffffff")
}
