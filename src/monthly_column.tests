import ./inputs

fn monthly_of(cell: Str) -> Int? {
  file = inputs.templates("template,language,text,monthly\nhello,pt,Olá,\"{cell}\"")
  MonthlyColumn.find(file.headings).sent(file.entries[0])
}

test monthly_of {
  ""                          => none
  "0"                         => 0
  "1000000000"                => 1_000_000_000
  "0000000000000000000000012" => 12
}

test "a monthly count that isn't plain digits, or is over a billion, is refused" {
  cell = each("12.000", "12,000", "12 ", " ", "+1", "-0", "1e3", "1_0", "١٢", "1000000001")
  expect monthly_of(cell) fails BadInput { line: 2, .. }
  expect monthly_of("9".repeat(30)) fails BadInput { line: 2, .. }
}
