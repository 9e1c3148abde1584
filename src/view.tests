import ./script

test "a disputed site's name can't put a control character in a report" {
  steps = "rangers anna\nnote anna fence a\u{1b}b cut\nnote station fence a\u{1b}b down\n"
  printed = script.run(steps + "meet anna station\nreport anna\ndisputes anna")
  expect printed.contains("\ndisputed: fence a\u{fffd}b\n") and not printed.contains("\u{1b}")
}
