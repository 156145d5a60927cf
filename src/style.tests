test "a size is a label, a width and a height" {
  format = Format.read("card_2=320x180") else panic("it's valid")
  expect format.extent == Extent { width: 320, height: 180 }
  expect format.thumbnail_name("sea.ppm") == "card_2.sea.ppm"
  expect Format.read("a=1x10000") is not none
}

test "anything else is refused" {
  expect Format.read(each("", "1x1", "=1x1", "a=1", "a=x1", "a=1x1x1", "a=+1x1")) is none
  expect Format.read(each("a=0x1", "a=1x10001", "a.b=1x1", "a/b=1x1")) is none
}
