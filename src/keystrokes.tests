// What a terminal sends for each key.
pub const up = "\x1b[A"
pub const down = "\x1b[B"
pub const left = "\x1b[D"
pub const right = "\x1b[C"
pub const enter = "\r"
pub const escape = "\x1b"
