// Customers type their printer's model by hand, so one model has many spellings.
import unicode

// Two models have the same key if they differ only in capitals, spaces, hyphens, width and
// invisible characters.
pub fn model_key(model: Str) -> Text {
  var kept = ""
  for typed in model.chars {
    for character in in_ordinary_width(typed).chars {
      if character.is_space() or is_hyphen(character) or is_invisible(character) { continue }
      kept.push_char(character)
    }
  }

  unicode.name_key(kept)
}

// NFKC is only for the full-width and half-width forms, since it would also make "L42²" an "L422".
fn in_ordinary_width(character: Char) -> Text {
  if character is '\u{ff00}'..='\u{ffef}' { unicode.nfkc("{character}") } else { "{character}" }
}

// Japanese keyboards type a minus sign or the long vowel mark for the hyphen key.
fn is_hyphen(character: Char) -> Bool {
  unicode.category(character) is :dash_punctuation or character is '\u{2212}' | '\u{30fc}'
}

// Pasted text may have these, such as a zero-width space or a variation selector.
fn is_invisible(character: Char) -> Bool {
  unicode.category(character) is :format or unicode.is_default_ignorable(character)
}
