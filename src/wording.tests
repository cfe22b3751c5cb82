test "a margin is rounded down, so one that fails never reads as 1.00" {
  expect [0.9999, 1.0, 2.5, 1.15, 999.0, 1e30].map(factor_text)
    == ["0.99", "1.00", "2.50", "1.15", "999.00", ">999"]
}

test "a force that's too small to print doesn't read as zero" {
  expect [0.0, -1e-6, -0.25].map(force_text) == ["0.000", "<0.001", "0.250"]
}

expect in_millimeters(-1e-9) == "0.000"
expect [0.9999999999, 999.001].map(factor_text) == ["0.99", ">999"]
