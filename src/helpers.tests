import time { Date }
import ./codes { Code }

// What a code can hold once it's been heard. O is always read as zero.
pub const hearable: Str = "0123456789ABCDEFGHIJKLMNPQRSTUVWXYZ?"

pub fn code(text: Str) -> Code {
  [a, b, c, d, e, f, g, h, i] = text.replace("-", "").bytes else panic("not nine characters")
  [a, b, c, d, e, f, g, h, i]
}

pub fn date(text: Str) -> Date { Date.parse(text) else panic("not a date") }
