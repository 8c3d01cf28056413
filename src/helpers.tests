import time { Date }
import ./alphabet { Digit }
import ./codes { Code }
import ./stores { Store }

// What a code can hold once it's been heard. O is always read as zero.
pub const hearable: Str = "0123456789ABCDEFGHIJKLMNPQRSTUVWXYZ?"

pub fn code(text: Str) -> Code {
  [a, b, c, d, e, f, g, h, i] = text.replace("-", "").bytes else panic("not nine characters")
  [a, b, c, d, e, f, g, h, i]
}

pub fn date(text: Str) -> Date { Date.parse(text) else panic("not a date") }

pub fn code_of(digits: [Digit; 9]) -> Code {
  code(digits.map(digit => "{Char(alphabet.character_of(digit))}").join(""))
}

// Every order is possible here, so no rival guess is ruled out.
pub fn widest_store() -> Store {
  warehouses = stores.parse_warehouses("0-30") else panic("that's a valid list")
  Store { since: codes.first_date, today: codes.last_date, warehouses }
}
