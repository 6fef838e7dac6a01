// Rewrites an expression so that glibc reads it as meant. In its C.UTF-8 locale, glibc refuses a
// range such as [а-я] that goes outside ASCII, so that becomes a list of its characters. And it
// doesn't count all the marks that combine with letters, so those are added wherever letters are,
// in \w and \W too. A mistake in the expression is left in, for glibc to report.

const last_ascii = 0x7f

fn all_chars(first: Int, last: Int) -> Text {
  var text = ""
  for code in first..=last { text.push_char(Char.of(u32(code)) else continue) }
  text
}

// A character, or an item of a list such as [:alpha:] or [.-.], and the text that follows it.
fn next_item(text: Str) -> (Str, Str) {
  for sign in [":", ".", "="] {
    if text.starts_with("[{sign}") and text[2..].find_bytes("{sign}]") is some(size) {
      return (text[..size + 4], text[size + 4..])
    }
  }

  next_char(text)
}

fn next_char(text: Str) -> (Str, Str) {
  size = text.bytes.decode_char(0)?.1 else 0
  (text[..size], text[size..])
}

// The code point of an item that's a character outside ASCII.
fn wide_code(item: Str) -> Int? {
  code = Int((try item.bytes.decode_char(0)).0)
  if code > last_ascii { code } else { none }
}

fn range(first: Str, last: Str) -> Text {
  match (wide_code(first), wide_code(last)) {
    (none, some(high)) => "{first}-\u{7f}{all_chars(last_ascii + 1, high)}"
    (some(low), some(high)) if low <= high => all_chars(low, high)
    else => "{first}-{last}"
  }
}

// Rewrites a list's items, the first of which may be a ]. Returns the text from its closing ] on.
fn add_items(edit out: Text, items: Str, marks: Str) -> Str {
  var rest = items
  loop {
    (item, after) = next_item(rest)
    if after.starts_with("-") and not after.starts_with("-]") {
      (last, beyond) = next_item(after[1..])
      out.add(range(item, last))
      rest = beyond
    } else {
      if item is "[:alpha:]" | "[:alnum:]" { out.add(marks) }
      out.add(item)
      rest = after
    }

    if rest.is_empty() or rest.starts_with("]") { return rest }
  }
}

// `marks` has the characters that should count as letters too.
pub fn for_glibc(expression: Str, marks: Str = "") -> Text {
  var out = "", rest = expression
  while not rest.is_empty() {
    if rest.starts_with("[") {
      opening = if rest.starts_with("[^") { "[^" } else { "[" }
      out.add(opening)
      rest = add_items(edit out, rest[opening.size..], marks)
      continue
    }

    backslash = if rest.starts_with("\\") { 1 } else { 0 }
    item = rest[..backslash + next_char(rest[backslash..]).0.size]
    out.add(match item {
      `\w` => "[{marks}[:alnum:]_]"
      `\W` => "[^{marks}[:alnum:]_]"
      else => item
    })

    rest = rest[item.size..]
  }

  out
}
