// Paints a crowd surfer, over the balls that they're made of.
import math
import ./easel { Easel }
import ../body { Body }
import ../shapes { Joint }
import ../vector { Vector }

data Outfit { shirt: Str, shorts: Str, skin: Str, hair: Str }

const outfits = [
  Outfit { shirt: "#ffd83d", shorts: "#29b6f6", skin: "#ffd2b0", hair: "#e2562b" },
  Outfit { shirt: "#7dffb2", shorts: "#ff5fa2", skin: "#a96c45", hair: "#2a1a22" },
  Outfit { shirt: "#c6ff4a", shorts: "#f4f1ff", skin: "#e8ae83", hair: "#ffe58a" },
  Outfit { shirt: "#ffffff", shorts: "#ff4d4d", skin: "#c98d62", hair: "#45d5ff" },
]

const ink = "#1a1020"

type Part = head | torso | arm(Joint, Joint, Joint) | leg(Joint, Joint, Joint)

// Each part, with the joint that says how far away it is.
const parts: List<(Part, Joint)> = [
  (:head, :head),
  (:torso, :neck),
  (:arm(:left_shoulder, :left_elbow, :left_hand), :left_elbow),
  (:arm(:right_shoulder, :right_elbow, :right_hand), :right_elbow),
  (:leg(:left_hip, :left_knee, :left_foot), :left_knee),
  (:leg(:right_hip, :right_knee, :right_foot), :right_knee),
]

type Surfer { easel: Easel, body: read Body, outfit: read Outfit }

pub fn paint(easel: Easel, body: Body, number: Int) {
  surfer = Surfer { easel, body, outfit: outfits[number % outfits.size] }
  for (part, _) in parts { surfer.paint_outline(part) }
  for (part, _) in parts.sorted_by(
    ((_, joint)) => -surfer.at(joint).distance_to(easel.camera.eye)
  ) {
    match part {
      :head => surfer.paint_head()
      :torso => surfer.paint_torso()
      :arm(shoulder, elbow, hand) => surfer.paint_arm(shoulder, elbow, hand)
      :leg(hip, knee, foot) => surfer.paint_leg(hip, knee, foot)
    }
  }
}

fn Surfer.at(self, joint: Joint) -> Vector { @body.balls[Int(joint)].place() }
fn Surfer.rightward(self) -> Vector { (@at(:right_shoulder) - @at(:left_shoulder)).unit() }
fn Surfer.headward(self) -> Vector { (@at(:head) - @at(:neck)).unit() }
fn Surfer.forward(self) -> Vector { @headward().cross(@rightward()).unit() }

// The whole figure is inked first, so that there's a line round it and none between its parts.
fn Surfer.paint_outline(self, part: Part) {
  match part {
    :head => return
    :torso => @easel.limb(@torso(), 0.245, ink)
    :arm(shoulder, elbow, hand) => {
      @easel.limb([@at(shoulder), @at(elbow), @at(hand)], 0.155, ink)
      @easel.limb(@part_of(shoulder, elbow, 0.4), 0.215, ink)
      @easel.ball(@at(hand), 0.098, ink)
    }
    :leg(hip, knee, foot) => {
      @easel.limb([@at(hip), @at(knee), @at(foot)], 0.185, ink)
      @easel.limb(@part_of(hip, knee, 0.7), 0.255, ink)
    }
  }
}

fn Surfer.part_of(self, from: Joint, to: Joint, share: F64) -> [Vector; 2] {
  [@at(from), @at(from).toward(@at(to), share)]
}

fn Surfer.torso(self) -> [Vector; 7] {
  left = @at(:left_shoulder).toward(@at(:right_shoulder), 0.15)
  right = @at(:left_shoulder).toward(@at(:right_shoulder), 0.85)
  [left, right, @at(:right_ribs), @at(:right_hip), @at(:left_hip), @at(:left_ribs), left]
}

fn Surfer.paint_torso(self) {
  @easel.limb(@torso(), 0.2, @outfit.shirt)
  @easel.panel(@torso(), @outfit.shirt)
  @easel.limb([@at(:left_hip), @at(:right_hip)], 0.21, @outfit.shorts)
}

fn Surfer.paint_arm(self, shoulder: Joint, elbow: Joint, hand: Joint) {
  @easel.limb(@part_of(hand, elbow, 0.6), 0.14, ink)
  @easel.limb([@at(shoulder), @at(elbow), @at(hand)], 0.11, @outfit.skin)
  @easel.ball(@at(hand), 0.075, @outfit.skin)
  @easel.limb(@part_of(shoulder, elbow, 0.4), 0.17, @outfit.shirt)
}

fn Surfer.paint_leg(self, hip: Joint, knee: Joint, foot: Joint) {
  @easel.limb([@at(knee), @at(foot)], 0.17, ink)
  @easel.limb([@at(hip), @at(knee), @at(foot)], 0.14, @outfit.skin)
  @easel.limb(@part_of(hip, knee, 0.7), 0.21, @outfit.shorts)
  shoe = [@at(foot), @at(foot) + @forward() * 0.13]
  @easel.limb(shoe, 0.185, ink)
  @easel.limb(shoe, 0.14, "#ffffff")
}

const head_radius = 0.19

fn Surfer.paint_head(self) {
  head = @at(:head) + @forward() * 0.04
  toward_camera = (@easel.camera.eye - head).unit()
  crown = head + (@headward() - @forward() * 0.6) * 0.05
  @easel.ball(crown, head_radius + 0.025, ink)
  @easel.ball(head, head_radius + 0.01, ink)
  @easel.ball(crown, head_radius + 0.005, @outfit.hair)
  @easel.ball(head, head_radius - 0.01, @outfit.skin)
  @paint_face(head, (@forward() * 0.4 + toward_camera).unit())
}

// The surfer is having the time of their life, and turns to show the camera, even when face down.
fn Surfer.paint_face(self, head: Vector, gaze: Vector) {
  across = gaze.cross(@headward()).unit() * head_radius
  above = across.cross(gaze)
  middle = head + gaze * (head_radius * 0.75)
  for side in [-1.0, 1.0] {
    eye = middle + across * (side * 0.36) + above * 0.15
    @easel.limb([eye - across * 0.15, eye + above * 0.17, eye + across * 0.15], 0.022, ink)
  }

  grin = List.filled_by(7, i => {
    angle = F64(i) * math.pi / 6.0
    middle + across * (angle.cos() * 0.46) - above * (0.12 + angle.sin() * 0.5)
  })

  @easel.panel(grin, "#8c1d3f")
  @easel.limb([grin[0].toward(grin[5], 0.13), grin[6].toward(grin[1], 0.13)], 0.025, "#ffffff")
}
