test for_glibc {
  "id=([0-9a-f-]+)" => "id=([0-9a-f-]+)"
  "[а-вя]"          => "[абвя]"
  "[^]а-в-]а-в"     => "[^]абв-]а-в"
  "[[:digit:]а-а]"  => "[[:digit:]а]"
  "[[.].]а-б]"      => "[[.].]аб]"
  "[~-\u{81}]"      => "[~-\u{7f}\u{80}\u{81}]"
  `\[а-в]`          => `\[а-в]`
  `\\[\а-б]`        => `\\[\аб]`
}

test "a range steps over the code points that aren't characters" {
  expect for_glibc("[\u{d7ff}-\u{e000}]") == "[\u{d7ff}\u{e000}]"
}

test "a mistake is left as it was" {
  text = each("[в-а]", "[я-a]", "[", "[^", "[а-", "[[:digit", "\\")
  expect for_glibc(text) == text
}
