// Showing text that someone typed among other words, without letting it reorder them.

// Put every name and note through this, wherever it's shown outside a field. It's plain text, so it
// also works in a title, a tooltip or a refusal.
pub fn isolated(typed: Str) -> Text {
  var shown = ""
  for char in typed.chars {
    match char {
      // These could close the isolate early, or outlast it, so <bdi> alone wouldn't be enough.
      '\u{202a}'..='\u{202e}' | '\u{2066}'..='\u{2069}' => {}
      '\n' | '\r' | '\u{1c}'..='\u{1e}' | '\u{85}' | '\u{2029}' => shown.push(' ')
      else => shown.push_char(char)
    }
  }

  if shown.chars.any(may_run_right_to_left) { "\u{2068}{shown}\u{2069}" } else { shown }
}

// The right-to-left mark, and the ranges that Unicode keeps for right-to-left scripts.
fn may_run_right_to_left(char: Char) -> Bool {
  char is '\u{200f}' | '\u{590}'..='\u{8ff}' | '\u{fb1d}'..='\u{fdff}' | '\u{fe70}'..='\u{fefe}'
    | '\u{10800}'..='\u{10fff}' | '\u{1e800}'..='\u{1efff}'
}

test isolated {
  "Zoë"                  => "Zoë"
  "bo\u{202e}"           => "bo"
  "a\u{2029}b"           => "a b"
  "שרה!"                 => "\u{2068}שרה!\u{2069}"
  "\u{2069}علي\u{200c}ه" => "\u{2068}علي\u{200c}ه\u{2069}"
}
