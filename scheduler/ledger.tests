with Ledger = LockedLedger<Int>.new(1)

test "the second subtotal to reach a cut takes the first" {
  expect Ledger<Int>.meet(1, 5, 50) is none and Ledger<Int>.meet(1, 2, 20) is none
  expect Ledger<Int>.meet(1, 5, 51) == 50 and Ledger<Int>.meet(1, 2, 21) == 20
  expect Ledger<Int>.meet(1, 5, 52) is none
}

test "the plan and the total last for one sweep" {
  for total in [7, 8] {
    expect Ledger<Int>.plan() is none
    Ledger<Int>.begin(Plan.new(10, 3))
    expect Ledger<Int>.plan()?.count == 10
    Ledger<Int>.record(total)
    expect Ledger<Int>.end() == total
  }
}
