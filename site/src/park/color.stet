// Each channel runs from 0 to 255.
pub data Color { red: F64, green: F64, blue: F64 }
pub Color is vector

// Takes a color as it's written in CSS, such as 0xff8800.
pub fn Color.new(hex: Int) -> Color {
  Color { red: F64((hex >> 16) & 255), green: F64((hex >> 8) & 255), blue: F64(hex & 255) }
}

pub const white = Color(0xffffff)

// All over the page, what lies toward ana is rose, and what lies toward kata is blue.
pub const ana_rose = Color(0xe8688a)
pub const kata_blue = Color(0x4f8fe0)

pub fn Color.mixed(self, other: Color, share: F64) -> Color {
  self + (other - self) * share.clamp(0.0, 1.0)
}

pub fn Color.css(self, opacity: F64 = 1.0) -> Text {
  "rgb({@red.round()} {@green.round()} {@blue.round()} / {opacity})"
}

expect Color(0xff8000).mixed(white, 0.5).css() == "rgb(255 192 128 / 1)"
