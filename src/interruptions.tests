import ./answers { affected }

test "a street is affected even if it's back by the end of the same step" {
  expect affected("Shut V6, then open V10") == [("School Street", 0, 0), ("Orchard Way", 0, 0)]
  expect affected("Open V10, then shut V6") == []
}

test "a street is partly affected only if it never loses all of its supply" {
  expect affected("Shut V2\nShut V3\nOpen V2") == [("High Street (part)", 1, 2)]
  expect affected("Shut V2\nShut V3\nShut V1\nOpen V1").first() == ("High Street", 1, none)
}

test "a street that goes off twice isn't back until the second time" {
  expect affected("Shut V2 and V3\nOpen V2\nShut V2") == [("High Street (part)", 0, none)]
  expect affected("Shut V2 and V3\nOpen V2\nShut V2\nOpen V3") == [("High Street (part)", 0, 3)]
}
