// Customers type their printer's model by hand, so one model has many spellings.
import unicode

// Two models have the same key if they differ only in capitals, spaces, hyphens and width.
pub fn model_key(model: Str) -> Text {
  var kept = ""
  for typed in model.chars {
    for character in in_ordinary_width(typed).chars {
      if not character.is_space() and not is_hyphen(character) { kept.push_char(character) }
    }
  }

  unicode.name_key(kept)
}

// NFKC is only for the full-width and half-width forms, since it would also make "L42²" an "L422".
fn in_ordinary_width(character: Char) -> Text {
  if character is '\u{ff00}'..='\u{ffef}' { unicode.nfkc("{character}") } else { "{character}" }
}

// Some Japanese keyboards type a minus sign for a full-width hyphen.
fn is_hyphen(character: Char) -> Bool {
  unicode.category(character) is :dash_punctuation or character is '\u{2212}' | '\u{ad}'
}
