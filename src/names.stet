// The club tells people apart by their names, so no two accounts may come to have the same one.
import unicode

// Two names are the same if they have the same key. That's if they differ only in case, in spaces
// at the ends, or in how many spaces stand together.
pub fn key_of(name: Str) -> Text { unicode.name_key(unicode.words(name).join(" ")) }
