// Why the parts that aren't chosen create nothing and call nothing.

part of stretches

// Each stretch is whole runs, which have these uses.
spec fn are_packed(stored: [u8], stretches: [Stretch], uses: [List<Use>]) -> Bool {
  uses.size == stretches.size and every number, stretch in stretches {
    packs(stored.slice(stretch.start, stretch.end) else [], uses[number])
  }
}

// The uses of the chosen ones among the first `count` stretches.
spec fn chosen_uses(
  stretches: [Stretch],
  settings: [Bool],
  uses: [List<Use>],
  count: Int,
) -> [Use] {
  decreases count

  last = uses.get(count - 1) else return []
  before = chosen_uses(stretches, settings, uses, count - 1)
  if is_chosen(stretches, settings, count - 1) { before + last } else { before }
}

// A body has the classes and callees of its chosen stretches, in order, and no others.
pub proof fn has_chosen_uses(
  stored: [u8],
  stretches: [Stretch],
  settings: [Bool],
  uses: [List<Use>],
) {
  require stretches.size > 0, are_packed(stored, stretches, uses)
  claim named(uses_in(chosen_body(stored, stretches, settings)))
    == chosen_uses(stretches, settings, uses, stretches.size)

  joined_packs(stored, stretches, settings, uses, stretches.size)
  body.reads_on(joined(stored, stretches, settings, stretches.size), ending)
}

proof fn joined_packs(
  stored: [u8],
  stretches: [Stretch],
  settings: [Bool],
  uses: [List<Use>],
  count: Int,
) {
  require 0 <= count <= stretches.size, are_packed(stored, stretches, uses)
  decreases count
  claim packs(
    joined(stored, stretches, settings, count),
    chosen_uses(stretches, settings, uses, count),
  )

  if count > 0 {
    joined_packs(stored, stretches, settings, uses, count - 1)
    spec last = stretches[count - 1]
    spec before = joined(stored, stretches, settings, count - 1)
    spec earlier = chosen_uses(stretches, settings, uses, count - 1)
    spec code = stored.slice(last.start, last.end) else []
    body.packs_both(before, earlier, code, uses[count - 1])
    if last.target is some(place) {
      spec number = encoding(remaining(stretches, settings, place.stretch) + place.instructions)
      body.plain_code_packs(number)
      body.packs_both(before + code, earlier + uses[count - 1], body.plain_runs(number), [])
    }
  }
}
