import /tests/floats { Coarse }

test "a bound leaves room for the errors of errors" {
  roundings = Roundings { per_item: 1024.0, overall: 262_144.0 }
  expect roundings.bound<Coarse>() == ErrorBound { per_item: 1.0 / 512.0, overall: 0.5 }
}

test "a type that's too coarse is promised nothing" {
  bound = Roundings { per_item: 10.0, overall: each(524_288.0, 1e9) }.bound<Coarse>()
  expect bound == ErrorBound { per_item: F64.infinity(), overall: F64.infinity() }
}
