const small = Frame { left: -245.0, top: -140.0, width: 490.0, height: 235.0 }

test "pins that are well apart stand upright" {
  expect pin_heads([vec2(0.0, 0.0), vec2(40.0, 5.0)], 1.0, small)
    == [vec2(0.0, -23.0), vec2(40.0, -18.0)]
}

// The tags are in a huddle that may be anywhere, even out of the frame.
test "six pins' heads are in the frame, and cover neither each other nor a tag" (
  x: i8,
  y: i8,
  offsets: [(i8, i8); 6],
) {
  (scale, spread) = (each(0.8, 1.15), each(0.0, 0.1, 0.5))
  points = offsets.map(
    ((right, down)) => vec2(F64(x), F64(y)) * 2.5 + vec2(F64(right), F64(down)) * spread
  )
  heads = pin_heads(points, scale, small)
  expect heads.size == 6
  for i, head in heads {
    expect head.x.abs() + 12.0 * scale < 245.0
      and -140.0 + 12.0 * scale < head.y < 95.0 - 12.0 * scale
    expect heads[..i].all(other => (head - other).length() > 24.0 * scale)
    expect points.all(point => (head - point).length() > 12.0 * scale)
  }
}
