test "a period is a year or a span" {
  expect Period.read("1794") == Period { first: 1794, last: 1794 }
  expect Period.read("1790-1810") == Period { first: 1790, last: 1810 }
  expect Period.read(each("", "1810-1790", "1790-", "-1790", "17940", "c1790", "1-2-3")) is none
}

test "one shared year is enough to fit" {
  period = Period { first: 1790, last: 1800 }
  expect period.fit(1800, none) == :in_period
  expect period.fit(none, 1790) == :in_period
  expect period.fit(1793, 1795) == :in_period
  expect period.fit(1801, 1900) == :outside(1)
  expect period.fit(1500, 1780) == :outside(10)
  expect period.fit(none, none) == :undated
}
