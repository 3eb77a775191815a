// How a strike and a dip are written, both in a survey and in `--set`.
import ./sphere { Azimuth, Dip }

pub const bad_strike = "the strike has to be a number from 0 to 360"
pub const bad_dip = "the dip has to be a number from 0 to 90"

pub const side_along_strike =
  "the compass point is less than 20° from the strike, so it chooses no side"

pub fn degrees_of(text: Str) -> F64? { text.trim().trim_suffix("°").to_float() }

pub fn strike_of(text: Str) -> Azimuth? { Azimuth.of(try degrees_of(text)) }

pub fn dip_of(text: Str) -> Dip? { Dip.of(try degrees_of(text)) }
