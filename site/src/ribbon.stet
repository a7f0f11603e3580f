// The outline of a ribbon whose thickness follows a sound's loudness.

// The ribbon runs from x = 0 to `width`, and is `height` thick at its loudest, around y = 0. The
// levels are evenly spaced, with one at each end.
pub fn outline(levels: [F64], width: F64, height: F64) -> Text {
  var top = List<Text>(), bottom = List<Text>()
  for index, level in levels {
    x = (width * F64(index) / F64(levels.size - 1)).to_fixed(1)
    y = (level * height / 2.0).to_fixed(1)
    top.push("{x},-{y}")
    bottom.push("{x},{y}")
  }

  (top + bottom.reversed()).join(" ")
}

// Takes a loudness at `parts + 1` points of a breath, from its start to its end.
pub fn sample(parts: Size, loudness_at: fn(F64) -> F64) -> List<F64> {
  List.filled_by(parts + 1, index => loudness_at(F64(index) / F64(parts)))
}

expect outline([0.0, 1.0, 0.5], 10.0, 4.0) == "0.0,-0.0 5.0,-2.0 10.0,-1.0 10.0,1.0 5.0,2.0 0.0,0.0"
