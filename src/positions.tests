import ./answers { left_out_of }

test "valves are left out in either direction, until they're put back" {
  expect left_out_of("Open V10\nShut V1 and V2\nShut V2\nOpen V1 and V3") == ["V2", "V10"]
  expect left_out_of("") == [] and left_out_of("Shut V10") == []
}
