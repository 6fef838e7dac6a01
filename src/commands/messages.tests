// Matching receipts to their sends, and showing the sends first.
import random
import system
import server/scenarios { run_command }
import /src/main { arrows, asks, printed, refused, with_logs }

test "a receipt isn't shown before its send, whatever the stamps say" with scenarios {
  with_logs("1 <x <y", "5 >x", scene: () => {
    expect run_command("{arrows} a b") == printed("""
      # 1 receipt matched to a send, 1 with no send
      # b's clock minus a's is at least 3s, and is taken as 3.001s
      1970-01-01T00:00:01.999Z   b:1  5 >x
      1970-01-01T00:00:01.999Z   a:1  1 <x <y
      """)
  })
}

test "a line that receives several messages waits for them all" with scenarios {
  with_logs("1 <x <y", "2 >x", "9 >y", () => {
    expect run_command("{arrows} a b c") == printed("""
      # 2 receipts matched to a send
      # b's clock minus a's is at least 0s, and is taken as 0.001s
      # c's clock minus a's is at least 7s, and is taken as 7.001s
      # ? marks a line that may have come before the one above it
      1970-01-01T00:00:01.999Z   b:1  2 >x
      1970-01-01T00:00:01.999Z ? c:1  9 >y
      1970-01-01T00:00:01.999Z   a:1  1 <x <y
      """)
  })
}

test "the same words may mean a send in one log and a receipt in another" with scenarios {
  with_logs("1 -> 7", "5 -> 7", scene: () => {
    output = run_command("-f %s a -r call '-> (.)' b -s call '-> (.)'").stdout
    expect output.contains("# 1 receipt matched") and output.ends_with("a:1  1 -> 7\n")
  })
}

test "the heading counts receipts that are matched, unsent and ambiguous, and no retries"
    with scenarios {
  a = "2026-12-30 10:00:00.000 ask id=1\n2026-12-30 10:00:02.000 ask id=1 again\n"
    + "2026-12-30 10:00:03.000 ask id=2\n"
  c = "2026-12-30 10:00:01.000 got id=1\n2026-12-30 10:00:05.000 got id=2\n"
    + "2026-12-30 10:00:06.000 got id=9\n"
  with_logs(a, "2026-12-30 10:00:04.000 ask id=2\n", c, () => {
    expect run_command("{asks} --max-skew 100ms --skip-ambiguous a b c") == printed("""
      # 1 receipt matched to a send, 1 with no send, 1 left out as ambiguous
      # b's clock minus a's is at least -0.1s and at most 0.1s, and is taken as 0s
      # c's clock minus a's is at least -0.1s and at most 0.1s, and is taken as 0s
      2026-12-30T10:00:00.000Z   a:1  2026-12-30 10:00:00.000 ask id=1
      2026-12-30T10:00:01.000Z   c:1  2026-12-30 10:00:01.000 got id=1
      2026-12-30T10:00:02.000Z   a:2  2026-12-30 10:00:02.000 ask id=1 again
      2026-12-30T10:00:03.000Z   a:3  2026-12-30 10:00:03.000 ask id=2
      2026-12-30T10:00:04.000Z   b:1  2026-12-30 10:00:04.000 ask id=2
      2026-12-30T10:00:05.000Z   c:2  2026-12-30 10:00:05.000 got id=2
      2026-12-30T10:00:06.000Z   c:3  2026-12-30 10:00:06.000 got id=9
      """)
  })
}

test "an identifier that two logs sent stops the merge, unless it's skipped" with scenarios {
  with_logs("1 >x", "2 >x", "3 <x", () => {
    expect run_command("{arrows} a b c") == refused("""
      two logs sent the identifier that a line received:
        sent     a:1: 1 >x
        sent     b:1: 2 >x
        received c:1: 3 <x
      Give each hop of a request, and its reply, a KIND of its own, or use --skip-ambiguous.
      """)
    expect run_command("{arrows} a b c --skip-ambiguous").stdout
      .starts_with("# 0 receipts matched to a send, 1 left out as ambiguous\n")
  })
}

test "long identifiers that differ at the end are different messages" with scenarios {
  id = "0123456789abcdef".repeat(20)
  with_logs("1 >{id}0", "2 <{id}0\n3 <{id}1", scene: () => {
    expect run_command("-f %s -s m '>(.+)' -r m '<(.+)' a b").stdout
      .starts_with("# 1 receipt matched to a send, 1 with no send\n")
  })
}

test "names that differ in a letter outside ASCII are different identifiers" with scenarios {
  a = "2026-12-30 09:59:00.000 ask job=müller\n2026-12-30 10:00:05.000 ask job=möller\n"
  with_logs(a, "2026-12-30 10:00:00.000 reçu job=möller\n", scene: () => {
    received = "{each("re[çc]u", "re.u", "reçu")} job=([[:alnum:]]+)"
    expect run_command("-f '%F %T.%f' a -s q 'ask job=([[:alnum:]]+)' b -r q '{received}'")
      == printed("""
        # 1 receipt matched to a send
        # b's clock minus a's is at most -4.999s, and is taken as -4.999s
        2026-12-30T09:59:00.000Z   a:1  2026-12-30 09:59:00.000 ask job=müller
        2026-12-30T10:00:05.000Z   a:2  2026-12-30 10:00:05.000 ask job=möller
        2026-12-30T10:00:05.000Z   b:1  2026-12-30 10:00:00.000 reçu job=möller
        """)
  })
}

// The first letter of each, and how many follow it without a gap.
const alphabets: List<(Char, Int)> = [
  ('a', 26),
  ('à', 23),
  ('α', 17),
  ('а', 32),
  ('ա', 38),
  ('א', 27),
  ('ا', 20),
  ('क', 37),
  ('ก', 46),
  ('ა', 33),
  ('ぁ', 86),
  ('一', 20_000),
  ('가', 11_172),
  ('𐐨', 40),
]

test "in any alphabet, a receipt is shown below its own send" (seed: Int) with scenarios {
  var rng = random.new(seed)
  (first, count) = alphabets[rng.below(alphabets.size)]
  letters = List.filled_by(count, i => Char.of(u32(Int(first) + i)) else panic("it's a letter"))
  stem = List.filled_by(rng.below(4), _ => "{letters[rng.below(count)]}").join("")
  last = 1 + rng.below(count - 1)
  (other, name) = ("x{stem}{letters[rng.below(last)]}", "x{stem}{letters[last]}")
  with_logs("1 >{other}.\n9 >{name}.\n", "5 <{name}.\n", scene: () => {
    id = ["[[:alpha:]]+", "[[:alnum:]]+", `\w+`, "[x{first}-{letters[count - 1]}]+"][rng.below(4)]
    output = run_command("-f %s -s m '>({id})' -r m '<({id})' a b").stdout
    expect output.starts_with("# 1 receipt matched") and output.ends_with("b:1  5 <{name}.\n")
  })
}

test "an expression that isn't UTF-8 is a bad option" with scenarios {
  with_logs("1 x\n", scene: () => {
    latin_1 = system.decode_file_name(concat(["re", [0xe7], "u (.)"]))
    found = run_command("-f %s a {each("-s q", "-r q", "--date-in")} '{latin_1}'")
    expect found.exit_code == 2 and found.stderr.ends_with("it isn't UTF-8\n")
  })
}
