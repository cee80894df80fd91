test "a store takes only what fits" {
  var carbon = Carbon(:thimble)
  expect carbon.store(20) == 20
  expect carbon.store(20) == 4
  expect carbon.store(1) == 0
  expect carbon.acid == 24 and carbon.breathed == 24
}

test "five units of carbon make no sugar, and wait for a sixth" {
  var carbon = Carbon(:moonjar)
  _ = carbon.store(5)
  expect carbon.make_sugar(9, 0) == Harvest { from_store: 5 }
  expect carbon.loose == 5
  _ = carbon.store(2)
  expect carbon.make_sugar(9, 0) == Harvest { from_store: 2, sugar: 1 }
  expect carbon.loose == 1 and carbon.acid == 0
}

test "light uses the store before the air" {
  var carbon = Carbon(:tippler)
  _ = carbon.store(3)
  expect carbon.make_sugar(7, 8) == Harvest { from_store: 3, from_air: 4, sugar: 1 }
  expect carbon.breathed == 7
}

test "light alone makes nothing" {
  var carbon = Carbon(:turncoat)
  expect carbon.make_sugar(12, 0) == Harvest {}
}
