// These tests call the real glibc.

fn captured(expression: Str, text: Str) -> List<Text> {
  lines = text.bytes.lines().map(line => copy line)
  Pattern.compile(expression)
    .captures(lines)
    .map(it => "{it.line}:{lines[it.line][it.start..it.end].utf8_lossy()}")
}

test "every match of every line is found" {
  expect captured("id=([0-9]+)", "id=1 id=22\n\nnone\n\0 id=3") == ["0:1", "0:22", "3:3"]
}

test "anchors mean the ends of a line" {
  expect captured("^(a)", "aa\nba\na") == ["0:a", "2:a"]
  expect captured("(.)$", "ab\ncd") == ["0:b", "1:d"]
}

test "a group that matches nothing is passed over" {
  expect captured("([0-9]*)", "ab12c") == ["0:12"]
  expect captured("x|(y)", "xy") == ["0:y"]
}

test "an expression has to be valid, with one group" {
  expect Pattern.compile(each("(", "([)", "id", "(a)(b)", "(a)\0")) fails glue.LibraryError { .. }
}
