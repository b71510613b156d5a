import ./helpers { scansion }

test "silent and sounded e" {
  expect scansion("baked wanted cakes roses table lonely whale")
    == "BAKED WAN-ted CAKES RO-ses TA-ble LONE-ly WHALE."
}

test "vowels side by side" {
  expect scansion("piano nation going queen away played crying")
    == "pi-A-no NA-tion GO-ing QUEEN a-WAY PLAYED CRY-ing."
}
