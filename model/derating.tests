test "each degree from 25 °C takes 1.2%, in either direction" {
  expect temperature_share(25.0) == 1.0
  expect temperature_share(each(15.0, 35.0)).is_near(0.88, 1e-15)
  expect temperature_share(each(0.0, 50.0)).is_near(0.7, 1e-15)
}

test "each month takes 0.3%" {
  expect age_share(0.0) == 1.0
  expect age_share(0.5).is_near(0.9985, 1e-15)
  expect age_share(60.0).is_near(0.82, 1e-15)
}

test "a share runs out, and never goes below zero" {
  expect temperature_share(each(-58.3, 108.3)) > 0.0
  expect temperature_share(each(-58.4, -273.15, 108.4, F64.max_value())) == 0.0
  expect age_share(333.0) > 0.0
  expect age_share(each(334.0, F64.max_value())) == 0.0
}
