test "a block matches anywhere, ignoring case and Unicode form, but not accents" {
  (blocked, text, is_match) = each(
    ("coins", "bitCOINS!", true),
    ("coins", "coin s", false),
    ("buy coins", "buy  coins", false),
    ("CAF\u{c9}", "le cafe\u{301} noir", true),
    ("cafe\u{301}", "caf\u{e9}s", true),
    ("cafe", "cafe\u{301}", false),
    ("straße", "STRASSEN", true),
    ("ΟΔΟΣ", "οδοστρωμα", true),
  )
  var blocks = Blocks()
  expect blocks.add("other") and blocks.add(Message(blocked))
  expect blocks.matches(Message(text)) == is_match
  blocks.remove(Message(unicode.nfd(unicode.upper(blocked))))
  expect not blocks.matches(Message(text)) and blocks.matches("other")
}
