// What people write to each other.
import unicode

pub type Message = Text
  where not unicode.trim(it).is_empty() and it.char_count() <= 4_000,
    "Write a message of up to 4,000 characters."

// What an agent adds to a diagnosis, which may be nothing.
pub type Remark = Text where it.char_count() <= 4_000, "Keep it to 4,000 characters."
