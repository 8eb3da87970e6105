import csv
import ./samples { calendar_in, deposits_of, moment, new_york }

test "columns are found by name, and others are ignored" {
  text = "\u{feff}Presented_At,customer, Reference ,amount_cents\r\n"
    + "2027-01-15T14:30:00-05:00,\"Lee, Ann\", dep-1 ,125000\r\n,,,\r\n"
  deposits = parse(text, new_york()).by_reference
  expect deposits.keys() == ["DEP-1"]
  expect deposits["DEP-1"].item == Item { reference: "DEP-1", cents: 125_000 }
  expect deposits["DEP-1"].presented_at == moment("2027-01-15T19:30:00Z")
  expect "{deposits["DEP-1"].deadline.day}" == "2027-01-19"
}

test "a time without an offset is on the bank's clocks" {
  deposits = deposits_of("A,1,2027-01-04 23:30\nB,1,2027-01-04\n").by_reference
  expect deposits["A"].presented_at == moment("2027-01-05T04:30:00Z")
  expect deposits["B"].presented_at == moment("2027-01-04T05:00:00Z")
}

test "a time that the clocks skip or repeat stays on the date that was written" {
  // Havana's clocks skipped the first hour of March 10, and repeated that of November 3.
  rows = "reference,amount_cents,presented_at\nA,1,2024-03-10T00:30\nB,1,2024-11-03T00:30\n"
  deposits = parse(rows, calendar_in("America/Havana", "")).by_reference
  expect deposits["A"].presented_at == moment("2024-03-10T01:30:00-04:00")
  expect deposits["B"].presented_at == moment("2024-11-03T00:30:00-04:00")
}

test "an amount has to be whole cents" {
  amount = each("12.50", "0", "-5", "", "9223372036854775808")
  expect deposits_of("A,{amount},2027-01-04\n") fails BadDeposit { line: 2, fault: :bad_amount }
}

test "other faults are refused with their line" {
  expect parse("reference,amount,presented_at\n", new_york()) fails BadDeposit {
    line: 1,
    fault: :missing_column,
  }

  expect deposits_of(" ,1,2027-01-04\n") fails BadDeposit { line: 2, fault: :no_reference }
  expect deposits_of("A,1,1/4/2027\n") fails BadDeposit { line: 2, fault: :bad_time }
  expect deposits_of("A,1,9999-12-31\n") fails BadDeposit { line: 2, fault: :no_deadline }
  expect deposits_of("A,1,2027-01-04\na,2,2027-01-05\n") fails BadDeposit {
    line: 3,
    fault: :repeated_reference,
  }

  expect deposits_of("A,1,250,2027-01-04\n") fails csv.ParseError { line: 2, .. }
}
