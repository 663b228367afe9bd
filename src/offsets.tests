test "offsets read back, on either side of each 4 GB" (steps: List<(u32, u8)>) {
  var offsets = Offsets.new(), model: List<Size> = [0]
  for (step, times) in steps { model.push(model[model.size - 1] + Int(step) * (times % 4)) }
  for offset in model { offsets.push(offset) }

  expect List.filled_by(offsets.count(), i => offsets.get(i)) == model
  for i in 0..steps.size {
    expect offsets.span(i) == (model[i], model[i + 1] - model[i])
  }
}

test "one step can pass 4 GB several times" {
  var offsets = Offsets.new()
  model = [7, (1 << 32) - 1, 1 << 32, (5 << 32) + 1, (5 << 32) + 1]
  for offset in model { offsets.push(offset) }
  for i, offset in model { expect offsets.get(i) == offset }
}
