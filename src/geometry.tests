const wide = Extent { width: 400, height: 100 }
const tall = Extent { width: 100, height: 400 }
const square = Extent { width: 10, height: 10 }

test "a crop is centered on its focal point" {
  expect crop_around(Point { x: 130, y: 5 }, wide, square)
    == Crop { left: 80, top: 0, width: 100, height: 100 }
  expect crop_around(Point { x: 5, y: 130 }, tall, Extent { width: 20, height: 10 })
    == Crop { left: 0, top: 105, width: 100, height: 50 }
}

test "a crop stops at the picture's edges" {
  expect crop_around(Point { x: 0, y: 0 }, wide, square).left == 0
  expect crop_around(Point { x: 399, y: 99 }, wide, square).left == 300
  expect crop_around(Point { x: 99, y: 399 }, tall, square).top == 300
}

test "a picture of the thumbnail's shape isn't cropped" {
  expect crop_around(Point { x: 7, y: 90 }, wide, Extent { width: 8, height: 2 })
    == Crop { left: 0, top: 0, width: 400, height: 100 }
}

test "a very thin shape still gets the focal point's pixel" {
  expect crop_around(Point { x: 3, y: 9 }, square, Extent { width: 1000, height: 1 })
    == Crop { left: 0, top: 9, width: 10, height: 1 }
}
