test "a join names a merchant, and may name a table" {
  expect parse("join ann") == :join("ann", "bazaar")
  expect parse("  JOIN Ann\tDock7 ") == :join("ann", "dock7")
  expect parse(each("join", "join a b c")) fails :bad_join
}

test "a name is short and plain" {
  expect parse("join {"a".repeat(20)}") is :join(_, _)
  name = each("a".repeat(21), "ann:", "zoë", "\u{1b}c")
  expect parse("join {name}") fails :bad_name
  expect parse("join ann {name}") fails :bad_name
}

test "any line is a command or is refused" (line: Text) {
  _ = parse(line) catch refusal { expect refusal.advice != "" }
}
