test "a choice is read as its position" {
  domain = Domain.choices(["off", "on", "9600"])
  expect domain.parse("off") == 0 and domain.parse("9600") == 2
  expect domain.parse(each("ON", "1", "")) is none
}

test "a number has to be in its range" {
  domain = Domain.range(-1, 255)
  expect domain.parse("-1") == -1 and domain.parse("0xFF") == 255
  expect domain.parse(each("-2", "256", "0x", "0x-1", "ten", "0xFFFFFFFFFFFFFFFF")) is none
}
