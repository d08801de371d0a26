// What each member of the audience looks like, which has no effect on what they do.
import random
import ./dye { Dye }

pub type Hairdo = short | long | bun | curls

// The crowd wears cool colors, so that the warm ones of what it carries stand out.
const shirts = [0x35598f, 0x4a4a9c, 0x63439a, 0x86408a, 0x2f7480, 0x2c3563, 0x8a3d68].map(Dye.new)
const skins = [0xf2c3a6, 0xe2a887, 0xcb9069, 0xa9704c, 0x86553b, 0xedb7a6].map(Dye.new)
const hairs = [0x1d1424, 0x2c1a28, 0x452826, 0x613724, 0x1d1424, 0x99522b, 0xc49a57].map(Dye.new)

pub type Look { shirt_index: Size, skin_index: Size, hair_index: Size, pub hairdo: Hairdo }

pub fn Look.shirt(self, light: F64) -> Str { shirts[@shirt_index].lit(light) }
pub fn Look.skin(self, light: F64) -> Str { skins[@skin_index].lit(light) }
pub fn Look.hair(self, light: F64) -> Str { hairs[@hair_index].lit(light) }

const looks = make_looks()

pub fn of(person: Size) -> read Look { looks[person % looks.size] }

fn make_looks() -> List<Look> {
  var rng = random.new(11)
  List.filled_by(149, _ => Look {
    shirt_index: rng.below(shirts.size),
    skin_index: rng.below(skins.size),
    hair_index: rng.below(hairs.size),
    hairdo: Hairdo.all[max(rng.below(6) - 2, 0)],
  })
}
