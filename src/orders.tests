import ./fixtures { kind }

// Three in seven of the fruit are of this order's kind.
fn two_trays() -> Filling {
  Filling(Order { name: "O", kind: kind("A"), per_tray: 10, trays: 2 }, fixtures.mix([3, 4]))
}

test "a part tray doesn't count" {
  filling = two_trays().after(46)
  expect filling.trays() == 1 and filling.loose_fruit() == 9 and not filling.is_full()
}

test "an order is full at the fruit that completes its last tray" {
  expect two_trays().fruit_until_full(1000) == 47
  expect two_trays().after(40).fruit_until_full(1000) == 7
  expect two_trays().fruit_until_full(46) == 46
  expect two_trays().after(47).is_full() and two_trays().after(47).loose_fruit() == 0
}

test "an order has nothing to gain from less than a tray, or once it's full" {
  expect two_trays().can_gain_a_tray(24) and not two_trays().can_gain_a_tray(23)
  expect not two_trays().after(47).can_gain_a_tray(1000)
  expect not Filling(two_trays().order, fixtures.mix([0, 1])).can_gain_a_tray(1000)
}

test "carried fruit counts toward the next tray, and toward being full" {
  filling = Filling(Order { ..two_trays().order, carried: 7 }, fixtures.mix([3, 4]))
  expect filling.can_gain_a_tray(7) and not filling.can_gain_a_tray(6)
  expect filling.fruit_until_full(1000) == 31 and not filling.after(30).is_full()
  expect filling.after(31).is_full() and filling.after(31).loose_fruit() == 0
}
