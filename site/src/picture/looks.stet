// What each member of the audience looks like, which has no effect on what they do.
import random

pub type Hairdo = short | long | bun | curls

pub data Look { shirt: Text, sleeve: Text, skin: Text, hair: Text, hairdo: Hairdo }

// The crowd wears dusky colors, so that what it carries stands out.
const shirt_hues = [200, 215, 232, 250, 265, 285, 310, 335, 180]

const skins: List<Text> = ["#e9b99c", "#d9a07f", "#c48a66", "#a26a48", "#7f5038", "#e4b0a0"]

const hairs: List<Text> = [
  "#1b1322", "#251726", "#3b2324", "#573222", "#1b1322", "#8a4a28", "#b98d4e", "#8f3b7c",
]

const looks = make_looks()

pub fn of(person: Size) -> read Look { looks[person % looks.size] }

fn make_looks() -> List<Look> {
  var rng = random.new(11)
  List.filled_by(149, _ => {
    hue = shirt_hues[rng.below(shirt_hues.size)]
    (saturation, lightness) = (rng.between(25, 50), rng.between(20, 36))
    Look {
      shirt: "hsl({hue} {saturation}% {lightness}%)",
      sleeve: "hsl({hue} {saturation}% {lightness + 7}%)",
      skin: skins[rng.below(skins.size)],
      hair: hairs[rng.below(hairs.size)],
      hairdo: Hairdo.all[max(rng.below(6) - 2, 0)],
    }
  })
}
