// 100 kg for $200.
fn delivery(drawn: Weight, returned: Weight, counted: Weight) -> Lot {
  Lot.new(100, 200).after_draw(drawn)?.after_return(returned)?.after_count(counted)
    else panic("the books allow these")
}

expect Lot.new(100, 200).after_draw(100.001) is none
expect delivery(60, 10, 45).after_draw(45.001) is none
expect delivery(60, 10, 45).after_return(50.001) is none
expect delivery(60, 10, 45).after_count(50.001) is none

test "a loss is borne by weight, and the shelf keeps its part for later batches" {
  lot = delivery(70, 10, 30)
  expect lot.charge(0, 45) == Charge { goods: 90, storeroom_loss: 10 }
  expect lot.charge(45, 15) == Charge { goods: 30, storeroom_loss: 3.33 }
  expect lot.balance().on_shelf == 60 and lot.balance().loss_not_charged == 6.67
}

test "goods that are returned and then lost are written off" {
  expect delivery(100, 20, 0).charge(0, 80) == Charge { goods: 160, storeroom_loss: 0 }

  // Here 10 kg never left the storeroom.
  expect delivery(90, 20, 0).charge(0, 70) == Charge { goods: 140, storeroom_loss: 20 }
  expect delivery(90, 20, 0).balance().loss_not_charged == 40
}

test "a delivery that is lost whole is charged to nobody" {
  expect delivery(30, 30, 0).balance().loss_not_charged == 200
}

test "goods that turn up again are no longer charged" {
  found = delivery(60, 0, 10).after_count(40) else panic("40 kg were never drawn")
  expect found.charge(0, 60).storeroom_loss == 0
}

test "a corrected weight changes the loss once there's been a count, and until then the shelf" {
  counted = delivery(60, 0, 30)
  expect counted.after_receipt_correction(110, 200).map(lot => (lot.lost, lot.on_shelf()))
    == (20, 30)
  expect counted.after_receipt_correction(95, 200).map(lot => (lot.lost, lot.on_shelf())) == (5, 30)
  expect counted.after_receipt_correction(80, 200).map(lot => (lot.lost, lot.on_shelf())) == (0, 20)
  expect counted.after_receipt_correction(59.999, 200) is none
  expect Lot.new(10, 200).after_receipt_correction(100, 200) == Lot.new(100, 200)
}
