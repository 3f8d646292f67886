test "a join names a merchant, and may name a table" {
  expect parse("join ann") == :join("ann", "bazaar")
  expect parse("  JOIN Ann\tDock7 ") == :join("ann", "dock7")
  expect parse(each("join", "join a b c")) fails :bad_join
}

test "a rejoin has one word, in either case" {
  expect parse(" REJOIN  Ab3? ") == :rejoin("ab3?")
  expect parse(each("rejoin", "rejoin +", "rejoin a b")) fails :bad_rejoin
}

test "an invitation names one kind of house merchant, in full" {
  kind = each(Kind.all)
  expect parse("INVITE {kind.name.upper_ascii()}") == :invite(kind)
  expect parse("invite {each("", "m", "master1", "master 2", "master master")}") fails :bad_invite
}

test "a dismissal has one word, which needn't be a valid name" {
  expect parse("DISMISS Master1") == :dismiss("master1")
  expect parse("dismiss zoë!") == :dismiss("zoë!")
  expect parse(each("dismiss", "dismiss master 1")) fails :bad_dismiss
}

test "just eight names are kept for the house, and a table may have them" {
  kind = each("apprentice", "MASTER")
  expect parse("join {kind}{each(1..5)}") fails :reserved_name
  expect parse("join {kind}{each("", "0", "5", "01", "11", "1a")} {kind}1") is :join(_, _)
}

test "a name is short and plain" {
  expect parse("join {"a".repeat(20)}") is :join(_, _)
  name = each("a".repeat(21), "ann:", "zoë", "\u{1b}c")
  expect parse("join {name}") fails :bad_name
  expect parse("join ann {name}") fails :bad_name
}

test "a weighing lists each pan's sacks, and the palm goes where its number is" {
  pans = Pans { left: [:cumin, :mace], right: [:pepper] }
  expect parse(each("weigh cumin mace vs pepper 3", "weigh c+m vs 3 + PEP"))
    == :play(:weigh(pans, Palm { brass: 3, side: :right }))
  expect parse("weigh 5 vs saffron")
    == :play(:weigh(Pans { left: [], right: [:saffron] }, Palm { brass: 5, side: :left }))
}

test "every spice can be named by its first letter" {
  spice = each(Spice.all)
  expect parse_spice(spice.name[..1]) == spice
}

test "a weighing needs two pans, real sacks and one brass weight" {
  expect parse(each("weigh", "weigh c 3", "weigh c vs m vs 3")) fails :bad_weighing
  expect parse(each("weigh salt vs 3", "weigh cumins vs 3", "weigh c vs -3")) fails :unknown_sack
  expect parse(each("weigh c c vs 3", "weigh c vs cumin 3")) fails :sack_twice
  expect parse("weigh vs 3") fails :no_sacks
  expect parse("weigh c vs m {each("", "0", "6", "1 2", "9".repeat(30))}") fails :bad_palm
  expect parse("weigh c 2 vs m 2") fails :bad_palm
}

test "a claim names an order by its weight, and lists sacks" {
  expect parse("claim 14 cumin + m") == :play(:claim_order(:apothecary, [:cumin, :mace]))
  expect parse(each("claim", "claim 14", "claim cumin mace")) fails :bad_claim
  expect parse("claim {each(9, 22, -10)} cumin") fails :no_such_order
  expect parse("claim 14 cumin cumin") fails :sack_twice
  expect parse("claim 14 cumin 3") fails :unknown_sack
}

test "any line is a command or is refused" (line: Text) {
  _ = parse(line) catch refusal { expect refusal.advice != "" }
}
