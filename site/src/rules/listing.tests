import ./parser { parse }
import ./representatives { horizon_of }

// Describes the numbers that reach each branch of a plural.
fn reaches(source: Str) -> List<Text> {
  rule = parse(source).choices[0].rule
  horizon = horizon_of([rule])
  List.filled_by(rule.keys.size, branch => {
    taking = horizon.numbers().filter(n => rule.route(:number(n)).branch() == branch)
    list_represented(horizon, taking).text()
  })
}

test "each category's numbers are described" {
  expect reaches(`{n, plural, zero {} one {} two {} few {} many {} other {}}`)
    == ["0", "1", "2", "3–10, 103–110, …", "11–99, 111–199, …", "100–102, 200–202, …"]
}

test "an exact key leaves a hole in its category, however large it is" {
  expect reaches(`{n, plural, =5 {} =1000003 {} few {}}`) == ["5", "1,000,003", "3–4, 6–10, …"]
  expect reaches(`{n, plural, =999999999999 {} other {}}`) == ["999,999,999,999", "0, 1, 2, …"]
}

test "an offset shifts the numbers, and those below it count backward" {
  expect reaches(`{n, plural, offset:1 one {} many {}}`) == ["0, 2", "12–100, 112–200, …"]
}

test "a range stops at a hole of one number, in any hundred" {
  expect reaches(`{n, plural, =115 {a} many {b} other {c}}`)[1] == "11–99, 111–114, …"
  expect reaches(`{n, plural, =12 {a} many {b} other {c}}`)[1] == "11, 13–99, …"
}
