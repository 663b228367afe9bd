// How an assembled method is kept.
//
// Its code is already in a download's encoding, from its number of parameters on. It has a gap for
// each opcode and operand that differ from one client to the next, much as in a linker's object
// file. So a client's build looks only at the gaps, and copies the rest.
//
// A body is a series of runs. A run is a byte that has its size and what follows it, then up to 31
// bytes of code, and then the gap's numbers, if it has a gap.

part proofs/body

import leb128
import ./buffer { Buffer, unpacked }
import ./program { ClassId, MethodId, Selector }

const max_run = 31

// A gap of the kind `nothing` only joins two runs.
pub type Kind = nothing | create | plain_call | virtual_call

// What follows a run is a kind's position, or one of these. A wide call is one whose slot is too
// large for a byte.
const then_wide_call = 4
const then_end = 5
const then_jump = 6  // only in a draft
const then_more = 0

// How many bytes each kind of gap has, and a mask for them. The member's byte comes first.
const gap_sizes: [Size; 4] = [0, 4, 4, 5]
const gap_masks: [u64; 4] = [0, 0xffff_ffff, 0xffff_ffff, 0xff_ffff_ffff]

pub const group_size = 256

// What a gap stands for. A virtual call's group is its class, and its member is its slot. The other
// kinds split an id into a group and a member, so that all can be treated alike.
pub data Use { kind: Kind, group: u32, member: u32 }

pub spec fn Use.id(self) -> u32 { u32((@group * group_size + @member) % (1 << 32)) }

pub inline fn Use.class(self) -> ClassId {
  claim result == ClassId(@id())

  ClassId(@group * group_size + @member)
}

pub inline fn Use.method(self) -> MethodId {
  claim result == MethodId(@id())

  MethodId(@group * group_size + @member)
}

pub inline fn Use.selector(self) -> Selector { Selector { class: ClassId(@group), slot: @member } }

// A body, or the rest of one, whose next run is at `start` in `bytes`.
pub data Body { bytes: [u8], start: Size }

pub spec fn Body.rest(self) -> [u8] { @bytes[min(@start, @bytes.size)..] }

// Returns the start and the size of the next run's code, which is short enough for `put_short`.
pub inline fn Body.code(self) -> (Size, Size) {
  claim @start < @bytes.size and result == (@start + 1, code_size(@bytes[@start]))

  (@start + 1, Int(@bytes[@start]) & max_run)
}

// Moves past the next run, and returns its gap. The last run has none.
pub inline fn Body.next_gap(edit self) -> Use? {
  claim result == first_gap((old self).rest())
  claim if result is not none { @rest() == after_run((old self).rest()) }

  head = Int(@bytes[@start])
  next = head >> 5
  if next == then_end { return none }

  at = @start + 1 + (head & max_run)
  numbers = @bytes.load_le64(at)
  use = unpack_gap(next, numbers)
  @start = at + if next < then_wide_call { gap_sizes[next] } else { 8 }
  use
}

inline fn unpack_gap(next: Int, numbers: u64) -> Use {
  claim 0 <= next and result == gap_in(next, unpacked(numbers, gap_size(next)))

  if next >= then_wide_call {
    return Use { kind: :virtual_call, group: u32(numbers >> 32), member: u32.wrap(numbers) }
  }

  kept = numbers & gap_masks[next]
  Use { kind: Kind.all[next], group: u32.wrap(kept >> 8), member: u8.wrap(kept) }
}

// The format again, a byte at a time, for the claims. Each function takes bytes that start at a
// run.
pub spec fn uses_in(bytes: [u8]) -> [Use] {
  decreases bytes.size

  use = first_gap(bytes) else return []
  [use] + uses_in(after_run(bytes))
}

pub spec fn first_gap(bytes: [u8]) -> Use? {
  head = try bytes.first()
  if head / 32 == then_end or run_size(head) > bytes.size { return none }
  gap_in(head / 32, bytes[1 + code_size(head)..run_size(head)])
}

pub spec fn after_run(bytes: [u8]) -> [u8] {
  head = bytes.first() else return []
  bytes[min(run_size(head), bytes.size)..]
}

pub spec fn code_size(head: u8) -> Int { head % 32 }
spec fn run_size(head: u8) -> Int { 1 + code_size(head) + gap_size(head / 32) }

spec fn gap_size(next: Int) -> Int {
  match next {
    0 => 0
    1 | 2 => 4
    3 => 5
    else => 8
  }
}

spec fn gap_in(next: Int, numbers: [u8]) -> Use {
  require numbers.size == gap_size(next)

  match next {
    0 => Use { kind: :nothing, group: 0, member: 0 }
    1 | 2 => Use {
      kind: if next == 1 { :create } else { :plain_call },
      group: number_of(numbers[1], numbers[2], numbers[3], 0),
      member: numbers[0],
    }
    3 => Use {
      kind: :virtual_call,
      group: number_of(numbers[1], numbers[2], numbers[3], numbers[4]),
      member: numbers[0],
    }
    else => Use {
      kind: :virtual_call,
      group: number_of(numbers[4], numbers[5], numbers[6], numbers[7]),
      member: number_of(numbers[0], numbers[1], numbers[2], numbers[3]),
    }
  }
}

spec fn number_of(a: u8, b: u8, c: u8, d: u8) -> u32 {
  u32(a + 0x100 * Int(b) + 0x1_0000 * Int(c) + 0x100_0000 * Int(d))
}

// The gap's numbers are packed, and take `size` bytes. A jump's is its label.
type Gap { offset: Size, numbers: u64, kind: u8, size: u8 }
  claim @kind == then_jump or (@kind <= then_wide_call and @size == gap_size(@kind))

spec fn Gap.uses(self) -> [Use] {
  if @kind == then_jump { return [] }
  named([gap_in(@kind, unpacked(@numbers, gap_size(@kind)))])
}

// Leaves out the gaps that only join two runs.
pub spec fn named(uses: [Use]) -> [Use] { uses.filter(use => use.kind is not :nothing) }

pub data Counts { parameters: Size, locals: Size, instructions: Size }

// The counts, and the targets of jumps, aren't known when their places are reached. Nearly all of
// them take one byte, so a draft leaves one for each.
const counts_size = 3

// One method, as it's being assembled.
pub type Draft { pub code: Buffer, gaps: List<Gap> = [] }

pub spec fn Draft.uses(self) -> [Use] { @gaps.flat_map(gap => gap.uses()) }

pub fn Draft.new() -> Draft { Draft { code: Buffer.new(256) } }

pub inline fn Draft.begin(edit self) {
  claim @uses() == []

  @code.clear()
  @gaps.clear()
  @code.put_packed(0, counts_size)
}

inline fn Draft.leave_gap(edit self, kind: u8, numbers: u64, size: u8) {
  proved require kind == then_jump or (kind <= then_wide_call and size == gap_size(kind))
  claim @uses()
    == (old self).uses()
      + if kind == then_jump { [] } else { named([gap_in(kind, unpacked(numbers, size))]) }

  @gaps.push(Gap { offset: @code.size, numbers, kind, size })
}

pub inline fn Draft.create(edit self, class: ClassId) {
  claim @uses()
    == (old self).uses()
      + [Use { kind: :create, group: u32(class) / group_size, member: u32(class) % group_size }]

  @leave_gap(u8(Int(Kind.create)), u32(class), 4)
}

pub inline fn Draft.plain_call(edit self, method: MethodId) {
  claim @uses()
    == (old self).uses() + [
      Use { kind: :plain_call, group: u32(method) / group_size, member: u32(method) % group_size },
    ]

  @leave_gap(u8(Int(Kind.plain_call)), u32(method), 4)
}

pub inline fn Draft.virtual_call(edit self, selector: Selector) {
  claim @uses()
    == (old self).uses()
      + [Use { kind: :virtual_call, group: u32(selector.class), member: selector.slot }]

  class = u64(u32(selector.class))
  if selector.slot < 256 {
    @leave_gap(u8(Int(Kind.virtual_call)), (class << 8) | selector.slot, 5)
  } else {
    @leave_gap(then_wide_call, (class << 32) | selector.slot, 8)
  }
}

// Leaves a place for the number of the instruction that this label stands for.
pub inline fn Draft.jump_target(edit self, label: Size) {
  claim @uses() == (old self).uses()

  @leave_gap(then_jump, u64(label), 0)
  @code.put_byte(0)
}

// Adds the body to `out`. `target` gives the instruction that a label stands for.
pub inline fn Draft.finish<E>(
  edit self,
  counts: Counts,
  edit out: Buffer,
  target: fn(Size) -> Size fails E,
) fails E {
  // The body reads back with just the draft's uses, in order, whatever is put after it.
  claim if succeeds {
    (old out).contents().is_prefix_of(out.contents()) and every rest: List<u8> {
      named(uses_in(out.contents()[old out.size..] + rest)) == (old self).uses()
    }
  }

  spec before = out.contents()
  var copied: Size = 0
  if (counts.parameters | counts.locals | counts.instructions) < 128 {
    @code.set(0, u8(counts.parameters))
    @code.set(1, u8(counts.locals))
    @code.set(2, u8(counts.instructions))
  } else {
    put_numbers(edit out, [counts.parameters, counts.locals, counts.instructions])
    copied = counts_size
  }

  spec var added = out.contents()[before.size..]
  for i, gap in @gaps {
    invariant out.contents() == before + added
      and packs(added, @gaps[..i].flat_map(done => done.uses()))

    spec uses = @gaps[..i].flat_map(done => done.uses())
    if gap.kind != then_jump {
      put_runs(edit out, @code.padded(), copied, gap.offset, gap.kind)
      out.put_packed(gap.numbers, gap.size)
      spec code = @code.padded()[copied..gap.offset]
      spec more = runs(code, gap.kind) + unpacked(gap.numbers, gap.size)
      proof {
        runs_pack(code, gap.kind, unpacked(gap.numbers, gap.size))
        packs_both(added, uses, more, gap.uses())
      }

      spec added = added + more
      copied = gap.offset
      continue
    }

    instruction = target(Int(gap.numbers))
    if instruction < 128 {
      @code.set(gap.offset, u8(instruction))
    } else {
      put_runs(edit out, @code.padded(), copied, gap.offset, then_more)
      spec code = @code.padded()[copied..gap.offset]
      proof {
        runs_pack(code, then_more, [])
        packs_both(added, uses, runs(code, then_more), [])
      }

      spec added = added + runs(code, then_more)
      put_numbers(edit out, [instruction])
      spec more = out.contents()[before.size + added.size..]
      proof packs_both(added, uses, more, [])
      spec added = added + more
      copied = gap.offset + 1
    }
  }

  put_runs(edit out, @code.padded(), copied, @code.size, then_end)
  spec code = @code.padded()[copied..@code.size]
  prove every rest: List<u8> {
    named(uses_in(added + runs(code, then_end) + rest)) == @uses()
  } by {
    reads_on(added, runs(code, then_end) + rest)
    runs_end(code, rest)
  }
}

// A point in a draft.
pub data Mark { offset: Size = counts_size, gap_count: Size = 0 }

pub inline fn Draft.mark(self) -> Mark { Mark { offset: @code.size, gap_count: @gaps.size } }

// Adds what's between two marks to `out`, as runs that don't end a body. A jump's target is left
// out, so one can only come last.
pub fn Draft.put_stretch(self, first: Mark, end: Mark, edit out: Buffer) {
  // The runs read back with just the uses that were drafted between the marks, in order.
  claim (old out).contents().is_prefix_of(out.contents())
    and packs(out.contents()[old out.size..], @uses_between(first, end))

  spec before = out.contents()
  gaps = @gaps[first.gap_count..end.gap_count]
  var copied = first.offset
  for i, gap in gaps {
    invariant before.is_prefix_of(out.contents())
      and packs(out.contents()[before.size..], gaps[..i].flat_map(done => done.uses()))

    spec added = out.contents()[before.size..]
    is_jump = gap.kind == then_jump
    (kind, size) = if is_jump { (u8(then_more), u8(0)) } else { (gap.kind, gap.size) }
    put_runs(edit out, @code.padded(), copied, gap.offset, kind)
    out.put_packed(gap.numbers, size)
    spec code = @code.padded()[copied..gap.offset]
    spec more = runs(code, kind) + unpacked(gap.numbers, size)
    proof {
      runs_pack(code, kind, unpacked(gap.numbers, size))
      packs_both(added, gaps[..i].flat_map(done => done.uses()), more, gap.uses())
    }

    copied = gap.offset + Int(is_jump)
  }

  if copied == end.offset { return }
  spec added = out.contents()[before.size..]
  put_runs(edit out, @code.padded(), copied, end.offset, then_more)
  spec code = @code.padded()[copied..end.offset]
  proof {
    plain_code_packs(code)
    packs_both(added, @uses_between(first, end), plain_runs(code), [])
  }
}

spec fn Draft.uses_between(self, first: Mark, end: Mark) -> [Use] {
  (@gaps.slice(first.gap_count, end.gap_count) else []).flat_map(gap => gap.uses())
}

// A last run with no code, and the padding that a body's readers need.
pub const ending = List<u8>.filled_by(1 + buffer.short, i => if i == 0 { then_end << 5 } else { 0 })

// Some code that has no gap, as runs.
pub spec fn plain_runs(code: [u8]) -> [u8] { runs(code, then_more) }

pub inline fn put_number_run(edit out: Buffer, number: u32) {
  claim out.contents() == (old out).contents() + plain_runs(leb128.encoding(number))

  (bytes, size) = buffer.packed_number(number)
  out.put_byte(u8(size))
  out.put_packed(bytes, size)
}

inline fn put_runs(edit out: Buffer, code: [u8], start: Size, end: Size, kind: u8) {
  proved require kind < 8
  claim start <= end <= code.size
    and out.contents() == (old out).contents() + runs(code[start..end], kind)

  var at = start
  while end - at > max_run {
    invariant if start <= end <= code.size {
      at <= end
        and out.contents() + runs(code[at..end], kind)
          == (old out).contents() + runs(code[start..end], kind)
    }

    out.put_byte((then_more << 5) | max_run)
    out.put_short(code, at, max_run)
    at += max_run
  }

  out.put_byte((kind << 5) | u8(end - at))
  out.put_short(code, at, end - at)
}

pub fn put_numbers(edit out: Buffer, numbers: [Size]) {
  claim (old out).contents().is_prefix_of(out.contents())
    and packs(out.contents()[old out.size..], [])

  var code = Buffer.new(0)
  for number in numbers { code.put_number(u64(number)) }
  put_runs(edit out, code.padded(), 0, code.size, then_more)
  proof runs_pack(code.padded()[0..code.size], then_more, [])
}
