// Lets a proof tell which codes a line of text shows, by where its dashes are. Nothing here runs.
import ../codes { Code, Heard, with_dashes }

// If a code that passes the check appears anywhere in the line, it's the one that was heard.
pub spec fn shows_no_code_but(heard: Heard, line: [u8]) -> Bool {
  every code: Code {
    if codes.passes_check(code) and line.contains(with_dashes(code)) { code == heard }
  }
}

// A code's first dash has a digit or a capital after it, and another dash four places on. Those in
// a date are three apart.
pub spec fn has_no_code_dash(text: [u8]) -> Bool {
  every at in 0..text.size - 4 {
    not (text[at] == '-' and text[at + 1] <= 'Z' and text[at + 4] == '-')
  }
}

// Every dash has a small letter after it, as in "X-ray".
pub spec fn is_prose(text: [u8]) -> Bool {
  every at, byte in text {
    byte != '-' or (at + 1 < text.size and text[at + 1] is 'a'..='z')
  }
}

pub proof fn joined_prose(words: [Text], separator: Str) {
  require is_prose(separator)
  require every word in words { is_prose(word) }

  claim is_prose(words.join(separator))
}

pub proof fn line_shows_no_code(heard: Heard, line: [u8]) {
  require has_no_code_dash(line)

  claim shows_no_code_but(heard, line)
}

pub proof fn heading_shows_one_code(label: [u8], heard: Heard, rest: [u8]) {
  require label == "VALID " or label == "INVALID "
  require has_no_code_dash(rest)
  require heard.size == codes.code_size or not heard.has('-')

  claim shows_no_code_but(heard, label + with_dashes(heard) + ": " + rest)

  if heard.size == codes.code_size {
    whole_heading_shows_one_code(label, heard, rest)
  } else {
    // Any other size is written with no dashes, so it shows no code.
    line_shows_no_code(heard, label + heard + ": " + rest)
  }
}

proof fn whole_heading_shows_one_code(label: [u8], heard: Heard, rest: [u8]) {
  require label == "VALID " or label == "INVALID "
  require has_no_code_dash(rest)
  require heard.size == codes.code_size

  claim shows_no_code_but(heard, label + with_dashes(heard) + ": " + rest)
}
