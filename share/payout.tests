fn debts_of(amounts: [Amount]) -> List<Debt> {
  amounts.map(owed => Debt { id: "", title: "", taken_at: Moment.epoch(), owed, paid: 0 })
}

test "each debt is paid in full before the next gets anything" {
  debts = debts_of([9_700, 2_800, 17_186])
  expect total(debts) == 29_686
  expect split(debts, 1) == [1]
  expect split(debts, 9_700) == [9_700]
  expect split(debts, 9_701) == [9_700, 1]
  expect split(debts, 11_000) == [9_700, 1_300]
  expect split(debts, 29_686) == [9_700, 2_800, 17_186]
}
