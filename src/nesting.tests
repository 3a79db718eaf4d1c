const canvas = Canvas { width: 400, height: 200 }

test "an opening in the middle converges on the middle" {
  nesting = fit(canvas, Bounds { left: 150, top: 75, right: 250, bottom: 125 })
  expect nesting.scale.size() == 0.25
  expect nesting.center == vec2(200.0, 100.0)
}

test "an opening off to one side converges further to that side" {
  nesting = fit(canvas, Bounds { left: 20, top: 100, right: 220, bottom: 200 })
  expect nesting.scale.size() == 0.5
  expect nesting.center == vec2(40.0, 200.0)
}

test "a tall doorway gets a copy of its own height, which it crops" {
  nesting = fit(canvas, Bounds { left: 90, top: 60, right: 130, bottom: 160 })
  expect nesting.scale.size() == 0.5
  expect nesting.center == vec2(100.0, 120.0)
}

test "an opening has to be both narrower and shorter than the canvas" {
  expect fit(canvas, Bounds { left: 0, top: 0, right: 400, bottom: 200 }) fails :too_large
  expect fit(canvas, Bounds { left: 0, top: 50, right: 400, bottom: 60 }) fails :too_large
  expect fit(canvas, Bounds { left: 50, top: -9, right: 60, bottom: 300 }) fails :too_large
  expect fit(canvas, Bounds { left: 0, top: 0, right: 399, bottom: 199 }).scale.size() == 0.9975
}

test "an opening has to have an area, on the canvas" {
  expect fit(canvas, Bounds { left: -1, top: 0, right: 40, bottom: 20 }) fails :off_canvas
  expect fit(canvas, Bounds { left: 0, top: 190, right: 40, bottom: 201 }) fails :off_canvas
  expect fit(canvas, Bounds { left: 9, top: 0, right: 9, bottom: 20 }) fails :empty
}
