// These tests call the real glibc.
import random

fn captured(expression: Str, text: Str) -> List<Text> {
  lines = text.bytes.lines().map(line => copy line)
  Pattern.compile(expression)
    .captures(lines)
    .map(it => "{it.line}:{lines[it.line][it.start..it.end].utf8_lossy()}")
}

test "every match of every line is found" {
  expect captured("id=([0-9]+)", "id=1 id=22\n\nnone\n\0 id=3") == ["0:1", "0:22", "3:3"]
}

test "anchors mean the ends of a line" {
  expect captured("^(a)", "aa\nba\na") == ["0:a", "2:a"]
  expect captured("(.)$", "ab\ncd") == ["0:b", "1:d"]
}

test "a group that matches nothing is passed over" {
  expect captured("([0-9]*)", "ab12c") == ["0:12"]
  expect captured("x|(y)", "xy") == ["0:y"]
}

test "a stray byte is one character, and only equals itself" {
  lines: List<List<u8>> = [[0x80, 0xe2, 0x82, 0xed, 0xa0, 0x80, 0xc3], ['a', 0xfc, 0xf6, 0xf6]]
  expect Expression.parse("^(.\{7})$").captures(lines) == [Capture { line: 0, start: 0, end: 7 }]
  expect Expression.parse(`(.)\1`).captures(lines) == [Capture { line: 1, start: 2, end: 3 }]
}

test "a word isn't cut short at a mark that combines with its letters" {
  word = each("mu\u{308}ller", "कर्म", "சென்னை", "น้ำ", "می\u{200c}رود")
  expression = Expression.parse(each("([[:alpha:]]+)", "([[:alnum:]]+)", `(\w+)`))
  expect expression.captures([concat(["{word}."])])
    == [Capture { line: 0, start: 0, end: word.size }]
}

test "a range has to go upward, and can't start where another ends" {
  expect Expression.parse(each("([я-а])", "([я-a])", "([а-в-я])")) fails glue.LibraryError { .. }
}

test "an expression has to be valid, with one group" {
  expect Pattern.compile(each("(", "([)", "id", "(a)(b)", "(a)\0")) fails glue.LibraryError { .. }
}

// Characters of one to four bytes. In a line, ? and ! become Latin-1's ç and ü, which aren't UTF-8.
const characters = "az7_- çüяж中𐐷\u{308}€—?!"

// Each way to match one character, and those that it should.
const atoms: List<(Text, Text)> = [
  (".", characters),
  ("[^ ]", "az7_-çüяж中𐐷\u{308}€—?!"),
  ("[^ü中]", "az7_- çяж𐐷\u{308}€—?!"),
  ("ü", "ü"),
  ("𐐷", "𐐷"),
  ("[ça]", "aç"),
  ("[a-z]", "az"),
  ("[а-я]", "яж"),
  ("[z-ç-]", "z-ç"),
  ("[^à-ÿ一-龥]", "az7_- яж𐐷\u{308}€—?!"),
  ("[[:alpha:]]", "azçüяж中𐐷\u{308}"),
  ("[[:alnum:]-]", "az7-çüяж中𐐷\u{308}"),
  ("[^[:alpha:]]", "7_- €—?!"),
  ("[[:lower:]]", "azçüяж𐐷"),
  ("[[:digit:]]", "7"),
  (`\w`, "az7_çüяж中𐐷\u{308}"),
  (`\W`, "- €—?!"),
]

fn line_bytes(line: [Char]) -> List<u8> {
  var bytes = List<u8>()
  for c in line {
    match c {
      '?' => bytes.push(0xe7)
      '!' => bytes.push(0xfc)
      else => bytes.extend("{c}")
    }
  }

  bytes
}

test "an expression finds the runs of whole characters that a plain search does" (seed: Int) {
  var rng = random.new(seed)
  pool = characters.char_list()

  // Lines that are all ASCII are mixed with lines that aren't.
  lines = List.filled_by(6, _ => {
    choices = [6, pool.size - 2, pool.size][rng.below(3)]
    List.filled_by(rng.below(10), _ => pool[rng.below(choices)])
  })

  for (atom, members) in atoms {
    (repeat, least, most) = [("", 1, 1), ("?", 1, 1), ("\{2}", 2, 2), ("*", 1, 9)][rng.below(4)]
    var expected = List<Capture>()
    for line, text in lines {
      var at = 0
      while at < text.size {
        run = min(text[at..].find_where(c => not members.contains("{c}")) else text.size - at, most)
        if run >= least {
          start = line_bytes(text[..at]).size
          expected.push(Capture { line, start, end: line_bytes(text[..at + run]).size })
        }

        at += max(run, 1)
      }
    }

    expect Expression.parse("({atom}{repeat})").captures(lines.map(line_bytes)) == expected
  }
}
