// Says which spellings are the same name.
import unicode

pub type Name = Text where not as_seen(it).is_empty(), "can't be blank"

// Gives a name one spelling, whatever spaces, invisible characters or encoding of its accents it
// was typed with. Unlike `unicode.name_key`, this keeps its case.
pub fn as_seen(typed: Str) -> Text {
  visible = Text.from_chars(typed.chars.filter(char => not unicode.is_default_ignorable(char)))
  unicode.words(unicode.nfc(visible)).join(" ")
}
