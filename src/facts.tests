import ./helpers { fact }

test "a fact can be written with any usual sign and spacing" {
  text = each("7 × 8", "7x8", "7 X 8", " 7\t*  08 ", "7\u{a0}×\u{a0}8")
  expect parse(text) == Fact { left: 7, operation: :times, right: 8 }
}

test "anything else isn't a fact" {
  text =
    each("", "7", "7 x", "+ 8", "7 - 3", "-7 + 8", "7 + +8", "1 + 2 x 3", "7 x 8 = 56", "1.5 + 1")
  expect parse(text) is none
}

test "numbers have at most nine digits" {
  expect fact("999999999 x 999999999").answer() == 999_999_998_000_000_001
  expect parse("1000000000 x 1") is none
}

test "a fact reads back as it's shown" (original: Fact) { expect parse("{original}") == original }

test "a single fact is the same in the list as in the saved progress" (original: Fact) {
  var listed = Set<Fact>()
  (parse_table("{original}") else panic("a fact is an entry")).add_to(edit listed)
  expect listed.keys() == [original]
}

test "a family is the same sum in either order" {
  expect fact("7 x 8").is_related(fact("8 x 7"))
  expect not fact("7 x 8").is_related(fact("7 + 8"))
  expect not fact("7 x 8").is_related(fact("7 x 9"))
  expect not fact("2 x 6").is_related(fact("3 x 4"))
}

test "a turnaround keeps the sign, and a double has none" {
  expect fact("3 x 7").turnaround() == fact("7 x 3")
  expect fact("7 + 0").turnaround() == fact("0 + 7")
  expect fact(each("6 x 6", "0 + 0")).turnaround() is none
}
