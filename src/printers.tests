test "capitals, spaces, hyphens and width make no difference to a model" {
  spelling = each(
    "kiri l-420",
    "KIRIL420",
    "Ｋｉｒｉ　Ｌ４２０",
    "ｋｉｒｉ－Ｌ420",
    " Kiri\t\u{a0}L--420 ",
    "Kiri L\u{2010}4\u{2011}2\u{2013}0",
    "Kiri\u{ad}L\u{2212}420",
  )
  expect model_key(spelling) == model_key("Kiri L420")
}

test "anything else does" {
  other = each("Kiri L42", "Kiri L4200", "Kiri L420 Pro", "Kiri L_420", "Kiri L4.20", "Kiri L42⁰")
  expect model_key(other) != model_key("Kiri L420")
}

expect model_key("ｷﾘ ﾌﾟﾘﾝﾀｰ") == model_key("キリ　プリンター")
expect model_key("キリ カラー") == model_key("キリ カラ")
expect model_key("ÉCLAIR") == model_key("e\u{301}clair")
expect model_key("éclair") != model_key("eclair")

test "each full-width character counts as its ordinary one" {
  for code in u32(0x21)..=0x7e {
    (some(ordinary), some(wide)) = (Char.of(code), Char.of(code + 0xfee0)) else panic("both exist")
    expect model_key("L{wide}4") == model_key("L{ordinary}4")
  }
}

test "a space, a hyphen or an invisible character can go anywhere" (start: Text, end: Text) {
  between = each(" ", "\u{3000}", "-", "－", "ー", "ｰ", "\u{200b}", "\u{202e}", "\u{fe0f}")
  expect model_key("{start}{between}{end}") == model_key(start + end)
}

// The spaces, the dashes and the characters that draw nothing, from Unicode 17's charts.
table is_no_part_of_a_name(code: u32) -> Bool {
  // Spaces
  0x09..=0x0d or 0x20 or 0x85 or 0xa0 or 0x1680 or 0x2000..=0x200a => true
  0x2028 or 0x2029 or 0x202f or 0x205f or 0x3000 => true
  // Dashes, the minus sign and the long vowel marks
  0x2d or 0x58a or 0x5be or 0x1400 or 0x1806 or 0x2010..=0x2015 or 0x2212 => true
  0x2e17 or 0x2e1a or 0x2e3a or 0x2e3b or 0x2e40 or 0x2e5d or 0x301c or 0x3030 or 0x30a0 => true
  0xfe31 or 0xfe32 or 0xfe58 or 0xfe63 or 0xff0d or 0x10d6e or 0x10ead or 0x30fc or 0xff70 => true
  // Joiners, direction marks, fillers, variation selectors, ruby marks and tags
  0xad or 0x34f or 0x61c or 0x115f or 0x1160 or 0x17b4 or 0x17b5 or 0x180b..=0x180f => true
  0x200b..=0x200f or 0x202a..=0x202e or 0x2060..=0x206f or 0x3164 or 0xfe00..=0xfe0f => true
  0xfeff or 0xffa0 or 0xfff0..=0xfffb or 0x13430..=0x1343f or 0x1bca0..=0x1bca3 => true
  0x1d173..=0x1d17a or 0xe0000..=0xe0fff => true
  // Formatting signs that go round a number in Arabic and its neighbors
  0x600..=0x605 or 0x6dd or 0x70f or 0x890 or 0x891 or 0x8e2 or 0x110bd or 0x110cd => true
  else                                   => false
}

test "of all characters, just the spaces, dashes and invisible ones make no difference" {
  set_time_limit(2m)
  (plane, plain) = (each(u32(0), 1, 14), model_key("L4"))
  for code in plane << 16..(plane + 1) << 16 {
    character = Char.of(code) else continue
    expect (code, model_key("L{character}4") == plain) == (code, is_no_part_of_a_name(code))
  }
}
