test "indented lines continue a statement, past comments and blank lines" {
  var statements = split("\u{feff}sizes S # small\r\n\n# note\n\tM\nfabric rib\n")
  expect statements.map(each_one => "{each_one.keyword()} {each_one.line()}")
    == ["sizes 1", "fabric 5"]
  expect statements[0].word("a size") == "S"
  expect statements[0].amount() fails Mistake {
    file: none,
    line: 4,
    message: "expected 0 to 100000 millimetres, but found `M`",
  }

  expect statements[0].word("a size") fails Mistake {
    file: none,
    line: 4,
    message: "expected a size after `M`",
  }
}

test "a stray indent or a control character is refused" {
  expect split("\n  sizes S") fails Mistake { line: 2, .. }
  expect split("sizes \u{1b}[2J") fails Mistake { line: 1, .. }
}

test "an option has to be known, and comes once" {
  var statement = copy split("fabric along along bias")[0]
  expect statement.option(["along", "across"]) == "along"
  expect statement.option(["along"]) fails Mistake { message: "`along` is given twice", .. }
  expect statement.option(["along", "across"]) fails Mistake {
    file: none,
    message: "expected `along` or `across`, but found `bias`",
    ..,
  }

  expect statement.option(["along"]) is none
}

test "numbers are rounded, and have to be in range" {
  expect amount_of("9.526") == 9.53
  expect amount_of("9.524") == 9.52
  expect amount_of(each("-1", "100001", "1e300", "nan", "5%", "")) is none
  expect percent_of("12.5%") == 12.5
  expect percent_of(each("12", "-1%", "10001%", "%")) is none
  expect point_of("-1.23456,1e2") == Point { x: -1.235, y: 100 }
  expect point_of(each("1", "1,", "1,5,2,5", "0,100001")) is none
}
