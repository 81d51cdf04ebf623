// How the names of services and the titles of pieces are compared.
import unicode

// Two names are the same if they differ only in their capitals or spacing.
pub fn name_key(name: Str) -> Text { unicode.name_key(unicode.words(name).join(" ")) }
