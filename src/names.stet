// Telling apart the people in a household, who only know each other by name.
import unicode

// Capitals don't count, and nor do spaces at either end, or how many are between words.
pub fn are_same(one: Str, other: Str) -> Bool { plain(one) == plain(other) }

fn plain(name: Str) -> Text { unicode.words(unicode.name_key(name)).join(" ") }
