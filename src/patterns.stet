// POSIX extended regular expressions, from glibc. patterns.c answers the port.

import glue

// An expression with exactly one group in parentheses, which marks the text that's wanted.
pub foreign type Pattern

// The part of a line that the group matched. It's never empty.
pub data Capture { line: Size, start: Size, end: Size } where start < end

pub port Patterns {
  Pattern.compile(expression: Str) readonly -> Pattern fails glue.LibraryError

  // Returns every match in every line, in order. It takes a whole log, as each call has a cost.
  Pattern.captures(self, lines: [List<u8>]) readonly -> List<Capture>
}

// The text of a pattern that's known to compile. Unlike a Pattern, it can be copied.
pub type Expression { text: Text }

pub fn Expression.parse(text: Str) -> Expression {
  pattern = Pattern.compile(text)
  _ = take pattern
  Expression { text }
}

pub fn Expression.captures(self, lines: [List<u8>]) -> List<Capture> {
  pattern = Pattern.compile(@text) catch _ { panic("it compiled before") }
  pattern.captures(lines)
}
