// How a method that has blocks is kept, and put together for one client's settings.
//
// Its code is cut into stretches at each `when`, `otherwise` and `end`, and after each jump. A
// stretch is packed as a body is, but lacks the numbers that depend on what's chosen: a jump's
// target, and the method's count of instructions. So the library is still assembled only once, and
// a client pays only for the methods that it reaches.

part proofs/stretches

import leb128 { encoding }
import ./body { Body, Use, ending, named, packs, uses_in }
import ./buffer { Buffer, short }

// A part is chosen if the switch has this setting, and an earlier stretch, which is in the code
// around the block, is chosen too.
pub data Condition { around: u32, switch: u32, is_on: Bool }

// The place that comes after this many of a stretch's instructions.
pub data Place { stretch: u32, instructions: u32 }

// `start` and `end` count from the start of the method's stored bytes. If there's a target, the
// stretch is followed by the number of instructions that remain before that place.
pub data Stretch { start: u32, end: u32, instructions: u32, condition: Condition?, target: Place? }

// The stretches of a piece's methods. The bounds stop after the last method that has any.
pub type Stretches { all: List<Stretch> = [], bounds: List<u32> = [] }

pub fn Stretches.new() -> Stretches { Stretches {} }

// Methods have to be added in order.
pub fn Stretches.add(edit self, method: Size, stretch: Stretch) {
  @bounds.grow_to(method + 2, u32(@all.size))
  @all.push(stretch)
  @bounds[method + 1] = u32(@all.size)
}

pub spec fn Stretches.at(self, method: Int) -> [Stretch] {
  (some(first), some(end)) = (@bounds.get(method), @bounds.get(method + 1)) else return []
  @all.slice(first, end) else []
}

// A method with no blocks has none.
pub inline fn Stretches.of(self, method: Size) -> [Stretch] {
  claim result == @at(method)

  if method + 1 >= @bounds.size { return @all[..0] }
  @all[@bounds[method]..@bounds[method + 1]]
}

pub inline fn Stretches.prefetch(self, method: Size) { @bounds.prefetch(method) }

pub fn Stretches.shrink_to_fit(edit self) {
  @all.shrink_to_fit()
  @bounds.shrink_to_fit()
}

// What the claims mean by a method's body under some settings.
pub spec fn chosen_body(stored: [u8], stretches: [Stretch], settings: [Bool]) -> [u8] {
  if stretches.size == 0 { return stored }
  joined(stored, stretches, settings, stretches.size) + ending
}

pub spec fn is_chosen(stretches: [Stretch], settings: [Bool], number: Int) -> Bool {
  decreases number

  stretch = stretches.get(number) else return false
  condition = stretch.condition else return true
  settings.get(condition.switch) == condition.is_on
    and condition.around < number
    and is_chosen(stretches, settings, condition.around)
}

// How many instructions remain in the first `count` stretches.
spec fn remaining(stretches: [Stretch], settings: [Bool], count: Int) -> Int {
  decreases count
  claim result >= 0

  last = stretches.get(count - 1) else return 0
  remaining(stretches, settings, count - 1)
    + if is_chosen(stretches, settings, count - 1) { Int(last.instructions) } else { 0 }
}

// The chosen ones among the first `count` stretches, each with its number.
spec fn joined(stored: [u8], stretches: [Stretch], settings: [Bool], count: Int) -> [u8] {
  decreases count

  last = stretches.get(count - 1) else return []
  before = joined(stored, stretches, settings, count - 1)
  if not is_chosen(stretches, settings, count - 1) { return before }
  code = stored.slice(last.start, last.end) else []
  place = last.target else return before + code
  before
    + code
    + body.plain_runs(encoding(remaining(stretches, settings, place.stretch) + place.instructions))
}

// Has room for one body at a time.
pub type Chooser { out: Buffer, are_chosen: List<Bool> = [], counts: List<Size> = [] }

pub fn Chooser.new() -> Chooser { Chooser { out: Buffer.new(0) } }

pub inline fn Chooser.bytes(self) -> [u8] { @out.contents() }
pub inline fn Chooser.body(self) -> Body { Body { bytes: @bytes(), start: 0 } }

pub fn Chooser.choose(edit self, stored: [u8], stretches: [Stretch], settings: [Bool]) {
  claim if stretches.size > 0 { @bytes() == chosen_body(stored, stretches, settings) }

  @count(stretches, settings)
  @join(stored, stretches, proof_only(settings))
}

spec fn Chooser.has_counted(self, stretches: [Stretch], settings: [Bool], count: Int) -> Bool {
  @are_chosen.size == count
    and @counts.size == count + 1
    and (every number, is_kept in @are_chosen { is_kept == is_chosen(stretches, settings, number) })
    and every number, total in @counts { total == remaining(stretches, settings, number) }
}

fn Chooser.count(edit self, stretches: [Stretch], settings: [Bool]) {
  claim @has_counted(stretches, settings, stretches.size)

  @are_chosen.clear()
  @counts.clear()
  @counts.push(0)
  for number, stretch in stretches {
    is_kept = stretch.condition is not some(condition)
      or (@are_chosen[condition.around] and settings[condition.switch] == condition.is_on)
    @are_chosen.push(is_kept)
    @counts.push(@counts[number] + if is_kept { stretch.instructions } else { 0 })
  }
}

fn Chooser.join(edit self, stored: [u8], stretches: [Stretch], settings: ProofOnly<[Bool]>) {
  proved require @has_counted(stretches, settings, stretches.size)
  claim @out.contents() == joined(stored, stretches, settings, stretches.size) + ending

  @out.clear()
  for number, stretch in stretches {
    invariant @out.contents() == joined(stored, stretches, settings, number)

    if not @are_chosen[number] { continue }
    size = stretch.end - stretch.start
    if size <= short {
      @out.put_short(stored, stretch.start, size)
    } else {
      @out.put(stored[stretch.start..stretch.end])
    }

    if stretch.target is some(place) {
      body.put_number_run(edit @out, u32(@counts[place.stretch] + place.instructions))
    }
  }

  @out.put(ending)
}
