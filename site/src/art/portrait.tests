test "no two customers look alike" {
  portraits = Customer.all.map(customer => portrait(customer, :dozing))
  expect portraits.all(one => portraits.count(other => other == one) == 1)
}
