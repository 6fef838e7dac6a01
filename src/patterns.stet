// POSIX extended regular expressions, from glibc. patterns.c answers the port.

import glue
import unicode
import ./rewrite

// An expression with exactly one group in parentheses, which marks the text that's wanted.
pub foreign type Pattern

// The part of a line that the group matched. It's never empty.
pub data Capture { line: Size, start: Size, end: Size } where start < end

pub port Patterns {
  Pattern.compile(expression: Str) readonly -> Pattern fails glue.LibraryError

  // Returns every match in every line, in order. It takes a whole log, as each call has a cost. The
  // lines are UTF-8.
  Pattern.captures(self, lines: [List<u8>]) readonly -> List<Capture>
}

// The text of a pattern that's known to compile. Unlike a Pattern, it can be copied.
pub type Expression { text: Text }

pub fn Expression.parse(text: Str) -> Expression {
  pattern = Pattern.compile(rewrite.for_glibc(text))
  _ = take pattern
  Expression { text }
}

// In glibc, nothing matches a byte that isn't UTF-8. So each is replaced by a character of its own,
// from a part of Unicode that's unassigned, and so is in no class.
const stand_ins = 0xdff00
const stand_in_size = 4

// Returns the line as UTF-8, and where in that each stand-in starts.
fn with_stand_ins(line: [u8]) -> (List<u8>, List<Size>) {
  var text = "", starts = List<Size>(), at = 0
  while at < line.size {
    if line.decode_char(at) is some((char, size)) {
      text.push_char(char)
      at += size
    } else {
      starts.push(text.size)
      text.push_char(Char.of(stand_ins + u32(line[at])) else panic("it's a character"))
      at += 1
    }
  }

  (text.into_bytes(), starts)
}

fn original_offset(starts: [Size], at: Size) -> Size {
  at - (stand_in_size - 1) * starts.partition_point(start => start < at)
}

// Accents, vowel signs and the like, and the two joiners that Persian and Indic words may have.
fn is_mark(char: Char) -> Bool {
  unicode.category(char).label.starts_with("M") or char is '\u{200c}' | '\u{200d}'
}

// glibc searches a list from end to end, so it's given only the marks that it will meet.
fn marks_in(lines: [List<u8>]) -> Text {
  var marks = Set<Char>()
  for line in lines {
    if line.is_ascii() { continue }
    for char in line.utf8_lossy().chars {
      if is_mark(char) { marks.add(char) }
    }
  }

  marks.map(mark => "{mark}").join("")
}

pub fn Expression.captures(self, lines: [List<u8>]) -> List<Capture> {
  pattern = Pattern.compile(rewrite.for_glibc(@text, marks_in(lines))) catch _ {
    panic("it compiled before")
  }

  if lines.all(line => line.utf8() is not none) { return pattern.captures(lines) }

  var texts = List<List<u8>>(), starts = List<List<Size>>()
  for line in lines {
    (text, its_starts) = with_stand_ins(line)
    texts.push(text)
    starts.push(its_starts)
  }

  pattern.captures(texts).map(it => Capture {
    line: it.line,
    start: original_offset(starts[it.line], it.start),
    end: original_offset(starts[it.line], it.end),
  })
}
