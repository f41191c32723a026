// What people type can run right to left, or hold marks that turn the rest of a line around.

// Use this on any typed text that shares a line with other words. It still reads in its own
// direction, and can't reorder what's around it. Text that couldn't anyway is left as it is.
pub fn isolated(typed: Str) -> Text {
  if not typed.chars.any(char => can_reorder(char)) { return Text(typed) }

  var inside = Text()
  for char in typed.chars {
    if ends_paragraph(char) {
      inside += " "
    } else if not is_isolate_mark(char) {
      inside += "{char}"
    }
  }

  "\u{2068}{inside}\u{2069}"
}

// The blocks that Unicode keeps for right-to-left scripts, and the marks that set a direction.
fn can_reorder(char: Char) -> Bool {
  '\u{0590}' <= char <= '\u{08FF}'
    or '\u{FB1D}' <= char <= '\u{FDFF}'
    or '\u{FE70}' <= char <= '\u{FEFF}'
    or '\u{10800}' <= char <= '\u{10FFF}'
    or '\u{1E800}' <= char <= '\u{1EFFF}'
    or char == '\u{200F}'
    or '\u{202A}' <= char <= '\u{202E}'
    or is_isolate_mark(char)
}

// Either of these two kinds would end the isolate too soon, or too late.
fn is_isolate_mark(char: Char) -> Bool { '\u{2066}' <= char <= '\u{2069}' }

fn ends_paragraph(char: Char) -> Bool { "\n\r\u{1C}\u{1D}\u{1E}\u{85}\u{2029}".chars.has(char) }
