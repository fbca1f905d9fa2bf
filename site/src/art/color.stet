// A color that can be mixed with others. Each part runs from 0 to 255.
pub data Color { red: F64, green: F64, blue: F64 }
pub Color is vector

pub fn hex(code: Int) -> Color {
  Color { red: F64(code >> 16), green: F64((code >> 8) & 255), blue: F64(code & 255) }
}

pub fn Color.mix(self, other: Color, part: F64) -> Color {
  self + (other - self) * part.clamp(0.0, 1.0)
}

// The color this far along a run of evenly spaced ones, from 0 to 1.
pub fn along(colors: [Color], part: F64) -> Color {
  place = part * F64(colors.size - 1)
  index = place.to_int_clamped(0, colors.size - 2)
  colors[index].mix(colors[index + 1], place - F64(index))
}

pub fn Color.css(self) -> Text {
  "rgb({@red.to_int_clamped()} {@green.to_int_clamped()} {@blue.to_int_clamped()})"
}

expect along([hex(0x000000), hex(0x204060), hex(0xffffff)], 0.25).css() == "rgb(16 32 48)"
expect along([hex(0x000000), hex(0x204060)], 3.0).css() == "rgb(32 64 96)"
