// What the chair types.

pub const up = "\x1b[A"
pub const down = "\x1b[B"
pub const page_up = "\x1b[5~"
pub const page_down = "\x1b[6~"
pub const escape = "\x1b"

// With everyone present.
pub const open_meeting = "\re\r"

pub const consent = "cy"

// A roll call in which the example's nine members vote aye.
pub const carried = "\ryyyyyyyyy\r"

// Roll calls in which three members vote aye, on the question and on a further reading.
pub const all_aye = "\ryyy\r"
pub const next_reading = "ryyy\r"

// Whole phrases of keys, since single ones would rarely finish a roll call.
pub const phrasebook: [Str] = [
  open_meeting,
  open_meeting,
  carried,
  carried,
  "\rnnnnnnnnn\r",
  "\rxxxxxyyyy\r",
  "cy",
  "c",
  "p",
  "wy",
  "jy",
  "uy",
  "t",
  "y",
  "u",
  "\r",
  "\x7f",
  down,
  escape,
]
