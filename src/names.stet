// Comparing two names, whether they're people's or activities'.
import unicode

// Capitals don't count, and nor do spaces at either end, or the number or kind between words.
pub fn are_same(one: Str, other: Str) -> Bool { plain(one) == plain(other) }

fn plain(name: Str) -> Text { unicode.words(unicode.name_key(name)).join(" ") }

// An earlier release let two activities' names differ only in the spaces between words. Each of
// such a pair may keep its name, in any capitals, but not take the other's. So here, unlike in
// `are_same`, those spaces count.
pub fn old_pair_may_keep(saved: Str, name: Str) -> Bool {
  saved == name or unicode.name_key(saved) == unicode.name_key(name)
}
