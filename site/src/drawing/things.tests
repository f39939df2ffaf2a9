test "a pile has as many things in it as its load does" (amount: Amount) {
  expect stacking(amount).rows.sum() == amount.count
}
