import random

test "a sketch may have each of its chunks, and rules out nearly all others" {
  var rng = random.new(each(0..5))
  own = List.filled_by(40, _ => rng.next())
  sketch = Sketch.of(own)
  expect own.all(fingerprint => sketch.may_have(u32.wrap(fingerprint)))
  expect List.filled_by(2000, _ => u32.wrap(rng.next())).count(key => sketch.may_have(key)) < 50
}

test "a long stretch's sketch rules out nothing" (key: u32) {
  expect Sketch.of(List.filled(257, u64(0))).may_have(key)
}

test "only the wanted sketches are kept" {
  all = List.filled_by(5, i => Sketch.of([u64(i)]))
  var kept = Sketches.new(0)
  for id in 1..5 { kept.add(u32(id), all[id]) }
  kept.keep_only([true, true, false, true, false])
  for id, sketch in all {
    expect kept.get(u32(id)) == (if id is 1 | 3 { sketch } else { none })
  }
}
