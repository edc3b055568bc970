fn problem_in(rows: Str) -> Text {
  _ = read_catalog("name,nF,nd,nC\n{rows}\n") catch e { return e.message }
  "none"
}

test "columns are found by name" {
  catalog = read_catalog("maker,nC,nd,nF,name\r\nus, 1.51, 1.52, 1.53, crown\r\n")
  expect catalog == [Glass { name: "crown", blue: 1.53, green: 1.52, red: 1.51 }]
  expect Color.all.map(color => catalog[0].index(color)) == [1.53, 1.52, 1.51]
}

test "indexes that no glass has are refused" {
  indexes = each("1.51,1.52,1.53", "1,1,1", "1.5,64.2,1.4", "-1,-2,-3")
  expect problem_in("A,{indexes}") == `glass "A": expected nF >= nd >= nC > 1`
}

test "a name that a prescription couldn't hold is refused" {
  name = each("", "air", "N BK7", "F2*", "#2", "a\tb")
  expect problem_in("{name},1.53,1.52,1.51").contains("a name has to be one word")
}

expect problem_in("A,1.53,1.52,1.51\nA,1.63,1.62,1.61") == `glass "A": it's listed twice`
expect problem_in("A,1.53,x,1.51").contains("nd")
expect problem_in("A,1.53,NaN,1.51") != "none"
