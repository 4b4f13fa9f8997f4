test "capitals, spaces, hyphens and width make no difference to a model" {
  spelling = each(
    "kiri l-420",
    "KIRIL420",
    "Ｋｉｒｉ　Ｌ４２０",
    "ｋｉｒｉ－Ｌ420",
    " Kiri\t\u{a0}L--420 ",
    "Kiri L\u{2010}4\u{2011}2\u{2013}0",
    "Kiri\u{ad}L\u{2212}420",
  )
  expect model_key(spelling) == model_key("Kiri L420")
}

test "anything else does" {
  other = each("Kiri L42", "Kiri L4200", "Kiri L420 Pro", "Kiri L_420", "Kiri L4.20", "Kiri L42⁰")
  expect model_key(other) != model_key("Kiri L420")
}

expect model_key("ｷﾘ ﾌﾟﾘﾝﾀｰ") == model_key("キリ　プリンター")
expect model_key("キリ カラー") != model_key("キリ カラ")
expect model_key("ÉCLAIR") == model_key("e\u{301}clair")
expect model_key("éclair") != model_key("eclair")

test "each full-width character counts as its ordinary one" {
  for code in u32(0x21)..=0x7e {
    (some(ordinary), some(wide)) = (Char.of(code), Char.of(code + 0xfee0)) else panic("both exist")
    expect model_key("L{wide}4") == model_key("L{ordinary}4")
  }
}

test "a space or a hyphen can go anywhere" (start: Text, end: Text) {
  expect model_key("{start}{each(" ", "\u{3000}", "-", "－")}{end}") == model_key(start + end)
}
