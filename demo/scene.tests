import multisample { DepthForm, Target, Traffic, Transfer }

test "the frame's depth bytes and depth forms" {
  var target = Target(width, height, background), frame = Traffic {}
  for (_, triangles) in draws() { frame.add(target.draw(triangles)) }

  expect frame.depth == Transfer { read: 1_415_028, written: 2_186_376 }
  expect frame.uncompressed_depth == Transfer { read: 10_092_032, written: 12_381_696 }
  expect frame.color == Transfer { read: 35_380, written: 1_272_112 }

  map = target.depth_map()
  expect DepthForm.all.map(form => map.count(form)) == [14_535, 7_097, 10_661, 107]
}
