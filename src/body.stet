// How an assembled method is kept.
//
// Its code is already in a download's encoding, from its number of parameters on. It has a gap for
// each opcode and operand that differ from one client to the next, much as in a linker's object
// file. So a client's build looks only at the gaps, and copies the rest.
//
// A body is a series of runs. A run is a byte that has its size and what follows it, then up to 31
// bytes of code, and then the gap's numbers, if it has a gap.

import ./buffer { Buffer }
import ./program { ClassId, MethodId, Selector }

const max_run = 31

// A gap of the kind `nothing` only joins two runs.
pub type Kind = nothing | create | plain_call | virtual_call

// What follows a run is a kind's position, or one of these. A wide call is one whose slot is too
// large for a byte.
const then_wide_call = 4
const then_end = 5
const then_jump = 6  // only in a draft
const then_more = 0

// How many bytes each kind of gap has, and a mask for them. The member's byte comes first.
const gap_sizes: [Size; 4] = [0, 4, 4, 5]
const gap_masks: [u64; 4] = [0, 0xffff_ffff, 0xffff_ffff, 0xff_ffff_ffff]

pub const group_size = 256

// What a gap stands for. A virtual call's group is its class, and its member is its slot. The other
// kinds split an id into a group and a member, so that all can be treated alike.
pub data Use { kind: Kind, group: u32, member: u32 }

pub inline fn Use.class(self) -> ClassId { ClassId(@group * group_size + @member) }
pub inline fn Use.method(self) -> MethodId { MethodId(@group * group_size + @member) }
pub inline fn Use.selector(self) -> Selector { Selector { class: ClassId(@group), slot: @member } }

// The body starts at `start` in `bytes`.
pub data Body { bytes: [u8], start: Size }

pub type Part = code(start: Size, size: Size) | gap(Use)

// The code of a part is short enough for `Buffer.put_short`.
pub inline fn Body.each_part(self, visit: fn(Part)) {
  bytes = @bytes
  var at = @start
  loop {
    head = Int(bytes[at])
    size = head & max_run
    visit(:code(at + 1, size))
    at += 1 + size
    next = head >> 5
    if next == then_end { return }

    numbers = bytes.load_le64(at)
    var use = Use { kind: :virtual_call, group: u32(numbers >> 32), member: u32.wrap(numbers) }
    if next < then_wide_call {
      group = u32.wrap((numbers & gap_masks[next]) >> 8)
      use = Use { kind: Kind.all[next], group, member: u8.wrap(numbers & gap_masks[next]) }
      at += gap_sizes[next]
    } else {
      at += 8
    }

    visit(:gap(use))
  }
}

// The gap's numbers are packed, and take `size` bytes. A jump's is its label.
data Gap { offset: Size, numbers: u64, kind: u8, size: u8 }

pub data Counts { parameters: Size, locals: Size, instructions: Size }

// The counts, and the targets of jumps, aren't known when their places are reached. Nearly all of
// them take one byte, so a draft leaves one for each.
const counts_size = 3

// One method, as it's being assembled.
pub type Draft { pub code: Buffer, gaps: List<Gap> = [] }

pub fn Draft.new() -> Draft { Draft { code: Buffer.new(256) } }

pub inline fn Draft.begin(edit self) {
  @code.clear()
  @gaps.clear()
  @code.put_packed(0, counts_size)
}

inline fn Draft.leave_gap(edit self, kind: u8, numbers: u64, size: u8) {
  @gaps.push(Gap { offset: @code.size, numbers, kind, size })
}

pub inline fn Draft.create(edit self, class: ClassId) {
  @leave_gap(u8(Int(Kind.create)), u32(class), 4)
}

pub inline fn Draft.plain_call(edit self, method: MethodId) {
  @leave_gap(u8(Int(Kind.plain_call)), u32(method), 4)
}

pub inline fn Draft.virtual_call(edit self, selector: Selector) {
  class = u64(u32(selector.class))
  if selector.slot < 256 {
    @leave_gap(u8(Int(Kind.virtual_call)), (class << 8) | selector.slot, 5)
  } else {
    @leave_gap(then_wide_call, (class << 32) | selector.slot, 8)
  }
}

// Leaves a place for the number of the instruction that this label stands for.
pub inline fn Draft.jump_target(edit self, label: Size) {
  @leave_gap(then_jump, u64(label), 0)
  @code.put_byte(0)
}

// Adds the body to `out`. `target` gives the instruction that a label stands for.
pub inline fn Draft.finish<E>(
  edit self,
  counts: Counts,
  edit out: Buffer,
  target: fn(Size) -> Size fails E,
) fails E {
  var copied: Size = 0
  if (counts.parameters | counts.locals | counts.instructions) < 128 {
    @code.set(0, u8(counts.parameters))
    @code.set(1, u8(counts.locals))
    @code.set(2, u8(counts.instructions))
  } else {
    put_numbers(edit out, [counts.parameters, counts.locals, counts.instructions])
    copied = counts_size
  }

  for gap in @gaps {
    if gap.kind != then_jump {
      put_runs(edit out, @code.padded(), copied, gap.offset, gap.kind)
      out.put_packed(gap.numbers, gap.size)
      copied = gap.offset
      continue
    }

    instruction = target(Int(gap.numbers))
    if instruction < 128 {
      @code.set(gap.offset, u8(instruction))
    } else {
      put_runs(edit out, @code.padded(), copied, gap.offset, then_more)
      put_numbers(edit out, [instruction])
      copied = gap.offset + 1
    }
  }

  put_runs(edit out, @code.padded(), copied, @code.size, then_end)
}

inline fn put_runs(edit out: Buffer, code: [u8], start: Size, end: Size, kind: u8) {
  var at = start
  while end - at > max_run {
    out.put_byte((then_more << 5) | max_run)
    out.put_short(code, at, max_run)
    at += max_run
  }

  out.put_byte((kind << 5) | u8(end - at))
  out.put_short(code, at, end - at)
}

fn put_numbers(edit out: Buffer, numbers: [Size]) {
  var code = Buffer.new(0)
  for number in numbers { code.put_number(u64(number)) }
  put_runs(edit out, code.padded(), 0, code.size, then_more)
}
