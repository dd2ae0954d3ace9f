// Comparing the names that people type.
import unicode

// Names that read the same have the same key. A page draws a run of spaces as one.
pub fn key(name: Str) -> Text { unicode.name_key(unicode.words(name).join(" ")) }
