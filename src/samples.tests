// Places, sources and times that several files of tests use.
import json
import time
import ./mount { Mount }
import ./observations { Request }
import ./site { Site, Source }
import ./sky { Place, Position }

pub const parkes = Place { latitude: -32.9984, longitude: 148.2635, elevation_limit: 30.25 }

pub const vela = Position { ra: "08:35:20.6", dec: "-45:10:35" }
pub const south_pole = Position { ra: "00:00:00", dec: "-90:00:00" }
pub const near_pole = Position { ra: "02:00:00", dec: "-88:00:00" }
pub const polaris = Position { ra: "02:31:49", dec: "+89:15:51" }

pub fn moment(text: Str) -> Moment { time.parse(text) else panic("not a time") }

// The position at these minutes of right ascension and whole degrees of declination.
pub fn position(ra_minutes: Int, dec: Int) -> Position {
  minutes = ra_minutes.floor_mod(24 * 60)
  Position { ra: "{minutes / 60}:{(minutes % 60).zero_pad(2)}:00", dec: "{dec}:00:00" }
}

pub type RaMinutes = Int where 0 <= it < 1440
pub type DecDegrees = Int where -90 <= it <= 90

// 24 degrees a minute in azimuth, and 12 in elevation.
pub const parkes_mount = Mount { azimuth_rate: 24_000, elevation_rate: 12_000, settle: 10s }

pub const parkes_json: Str = embed "../parkes.json"
const fast_json: Str = embed "../fast.json"

pub fn parkes_site() -> Site {
  json.try_decode<Site>(parkes_json) else panic("it's a site file")
}

// The sample site with quick drives, whose longest turn takes 3 s. Its one source, A, never sets.
pub fn fast_site() -> Site {
  json.try_decode<Site>(fast_json) else panic("it's a site file")
}

pub fn fast_site_with_two_sources() -> Site {
  second = Source { name: "B", ra: "12:00:00", dec: "-89:00:00" }
  Site { ..fast_site(), references: fast_site().references + [second] }
}

pub fn source_at(at: Position) -> Source { Source { name: "target", ra: at.ra, dec: at.dec } }

pub fn request_for(target: Position, seconds: Int, program: Str = "record") -> Request {
  Request { target: source_at(target), seconds, command: [program] }
}
