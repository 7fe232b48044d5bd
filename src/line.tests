fn weights(text: Str) -> List<Grams> {
  var found = List<Grams>()
  each_line(text, (edit line, _) => found.push(line.grams()))
  found
}

test "weights are read in grams or kilograms, past comments and blank lines" {
  expect weights("\u{feff}250 g\r\n\n  # a comment\n1.5KG\n0.5g") == [250, 1500, 0.5]
}

test "a mistake names its line" {
  expect weights("1 g\n\n2 g more") fails Mistake { message: "line 3: didn't expect 'more'" }
}

test "odd weights are refused" {
  text =
    each("0 g", "-5 g", "5", "1,200 g", "0.25 g", "2000000 kg", "99999999999999999999 g", "5 gr")
  expect weights(text) fails Mistake { .. }
}

test "names ignore case and spacing, and can't hold terminal escapes" {
  var names = List<Text>()
  each_line("  CRÈME \t Anglaise ", (edit line, _) => names.push(line.name()))
  expect names == ["crème anglaise"]
  expect each_line("a\u{1b}[2J", (edit line, _) => { _ = line.name() }) fails Mistake { .. }
}

test "times are in days or nights" {
  var times = List<Int>()
  each_line("overnight\n2 nights\n1 day\n30days", (edit line, _) => times.push(line.wait()))
  expect times == [1, 2, 1, 30]
  text = each("2 hours", "1.5 days", "10001 days", "days")
  expect each_line(text, (edit line, _) => { _ = line.wait() }) fails Mistake { .. }
}
