import ./helpers { code }

expect hear(each("2MN-318-TKB", "2mn318tkb", " 2mn, 318\ttkb.", "2MN–318\u{a0}TKB"))
  == code("2MN318TKB")

expect hear("oO0-ILQ-U?9") == code("000ILQU?9")
expect hear("") fails :wrong_size("")
expect hear("2MN-318-TK") fails :wrong_size("2MN318TK")
expect hear("2MN-318-TKB7") fails :wrong_size("2MN318TKB7")
expect hear("2MN-318-TKé") fails :bad_character('é')
