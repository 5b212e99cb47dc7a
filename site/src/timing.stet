// How long each part of the show lasts, in seconds at its ordinary speed.
import ./rules/salon { last_chair }
import ./rules/story { Link }

// The bubble takes this long to reach a chair. If it's misheard there, it changes on arrival.
pub const hop_seconds = 0.24

// The bubble hurries past those who get it right, and lingers where there's something to see.
pub fn telling_seconds(link: Link) -> F64 {
  if link.chair() == 0 { return 3 }
  if link.told != link.said or link.chair() == last_chair { 1.8 } else { hop_seconds }
}

pub const parade_seconds = 5.5

// Nobody hurries an ovation.
pub const ovation_seconds = 8.0

// How long a trace dwells on each culprit.
pub const rewind_seconds = 1.8
