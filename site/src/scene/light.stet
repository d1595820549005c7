// The color of the sky at each time of day.
import ./geometry { blend }

pub data Color { red: F64, green: F64, blue: F64 }

fn Color.new(hex: Int) -> Color {
  Color { red: F64(hex >> 16), green: F64((hex >> 8) & 0xff), blue: F64(hex & 0xff) }
}

fn Color.toward(self, other: Color, share: F64) -> Color {
  Color {
    red: blend(@red, other.red, share),
    green: blend(@green, other.green, share),
    blue: blend(@blue, other.blue, share),
  }
}

pub fn Color.css(self) -> Text { "rgb({@red.round()} {@green.round()} {@blue.round()})" }

pub data Light { zenith: Color, horizon: Color, stars: F64 }

pub fn Light.toward(self, other: Light, share: F64) -> Light {
  Light {
    zenith: @zenith.toward(other.zenith, share),
    horizon: @horizon.toward(other.horizon, share),
    stars: blend(@stars, other.stars, share),
  }
}

const night = Light { zenith: Color(0x080d26), horizon: Color(0x2b3268), stars: 1.0 }
const dawn = Light { zenith: Color(0x2d3f80), horizon: Color(0xeaa283), stars: 0.2 }
const noon = Light { zenith: Color(0x2466c0), horizon: Color(0x8ccbf0), stars: 0.0 }
const dusk = Light { zenith: Color(0x302a6e), horizon: Color(0xe8825f), stars: 0.2 }

const lights_by_hour: List<(F64, Light)> = [
  (0.0, night),
  (5.0, night),
  (7.0, dawn),
  (10.0, noon),
  (15.0, noon),
  (18.0, dusk),
  (20.5, night),
]

pub fn light_at(hours: F64) -> Light {
  for i in 1..lights_by_hour.size {
    ((start, from), (end, to)) = (lights_by_hour[i - 1], lights_by_hour[i])
    if hours < end { return from.toward(to, (hours - start) / (end - start)) }
  }

  night
}

// The charts are drawn on an even light, so that their labels can always be read.
pub const studio = Light { zenith: Color(0x24397f), horizon: Color(0x5a6fc0), stars: 0.0 }

const overcast = Light { zenith: Color(0x151b3a), horizon: Color(0x4d5b8c), stars: 0.0 }

// A fast storm darkens the day.
pub fn Light.under_storm(self, fury: F64) -> Light {
  @toward(overcast, fury * 0.45 * (1.0 - @stars))
}
