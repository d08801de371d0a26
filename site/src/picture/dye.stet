// A color in every strength of light. The shades are worked out once, since a frame uses thousands.
const shade_count = 14

// What any color fades to in the dark.
const shadow = 0x140c28

pub type Dye { shades: List<Text> }

pub fn Dye.new(color: Int) -> Dye {
  Dye { shades: List.filled_by(shade_count, i => mix(color, F64(i) / F64(shade_count - 1))) }
}

fn mix(color: Int, light: F64) -> Text {
  channels = [16, 8, 0].map(shift => {
    (dark, bright) = (F64((shadow >> shift) & 255), F64((color >> shift) & 255))
    (dark + (bright - dark) * light).round().to_int_clamped(0, 255).hex(2)
  })

  "#{channels.join("")}"
}

// `light` runs from 0 for darkness to 1 for a spotlight.
pub fn Dye.lit(self, light: F64) -> Str {
  @shades[(light * F64(shade_count - 1)).round().to_int_clamped(0, shade_count - 1)]
}

expect Dye(0xff8000).lit(1.0) == "#ff8000" and Dye(0xff8000).lit(-3.0) == "#140c28"
