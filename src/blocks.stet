// Follows the `when` blocks of the method that's being assembled, and cuts its code into stretches.

import ./body { Draft, Mark }
import ./buffer { Buffer }
import ./stretches { Condition, Place, Stretch }
import ./words { Line, Mistake, Word }

pub type BlockLine = when(switch: Word) | otherwise | end

// None of these words is reserved, but an assignment or a label never looks like such a line.
pub fn block_line(first: Word, take rest: Line) -> BlockLine? {
  from rest

  if rest.left == 1 and first.bytes() == "when" { return :when(rest.word()) }
  if rest.left == 0 and first.bytes() == "otherwise" { return :otherwise }
  if rest.left == 0 and first.bytes() == "end" { :end } else { none }
}

// One part of a block, by how many blocks it's in and the offset of its `when` or `otherwise`. The
// code outside every block has 0 for both.
pub data Part { depth: Size = 0, start: Size = 0 }

// `at` is the offset of the `when`, and the rest is about the part that has been reached.
data Block { at: Size, start: Size, condition: Condition }

// The blocks that are open, from the outermost in.
pub type Blocks { open: List<Block> = [] }

pub fn Blocks.new() -> Blocks { Blocks {} }

// `condition` gives the one for a `when` that names this switch.
pub fn Blocks.follow<E>(
  edit self,
  line: BlockLine,
  at: Size,
  condition: fn(Word) -> Condition fails E,
) fails Mistake | E {
  match line {
    :when(switch) => @open.push(Block { at, start: at, condition: condition(switch) })
    :otherwise => {
      edit block = @open.last() else fail Mistake { at, message: "this 'otherwise' is in no block" }
      if not block.condition.is_on {
        fail Mistake { at, message: "this block already has an 'otherwise'" }
      }

      block.start = at
      block.condition.is_on = false
    }
    :end => if @open.pop() is none { fail Mistake { at, message: "there's no block to end" } }
  }
}

pub inline fn Blocks.part(self) -> Part {
  Part { depth: @open.size, start: @open.last()?.start else 0 }
}

pub inline fn Blocks.is_in(self, part: Part) -> Bool {
  part.depth == 0 or @open.get(part.depth - 1)?.start == part.start
}

pub inline fn Blocks.condition(self) -> Condition? { @open.last()?.condition }

pub inline fn Blocks.check_closed(self) fails Mistake {
  if @open.first() is some(block) {
    fail Mistake { at: block.at, message: "this block has no 'end'" }
  }
}

// Where a stretch ends, after how many of the method's instructions, and the label that's named
// there if it ends with a jump.
pub data Cut { mark: Mark, instructions: Size, condition: Condition?, label: Size? = none }

// Adds a method to `out`, with a stretch for each cut. The first has the counts, and is cut before
// any code. `place` gives a label's stretch, and how many of the method's instructions precede it.
pub fn pack<E>(
  draft: Draft,
  counts: [Size; 2],
  cuts: [Cut],
  edit out: Buffer,
  place: fn(Size) -> (Size, Size) fails E,
  add: fn(Stretch),
) fails E {
  base = out.size
  body.put_numbers(edit out, counts)
  last = Place { stretch: u32(cuts.size), instructions: 0 }
  add(Stretch {
    start: 0,
    end: u32(out.size - base),
    instructions: 0,
    condition: none,
    target: last,
  })

  for number in 1..cuts.size {
    (before, cut, start) = (cuts[number - 1], cuts[number], out.size)
    draft.put_stretch(before.mark, cut.mark, edit out)
    target = cut.label.map(label => {
      (stretch, instruction) = place(label)
      Place {
        stretch: u32(stretch),
        instructions: u32(instruction - cuts[stretch - 1].instructions),
      }
    })

    add(Stretch {
      start: u32(start - base),
      end: u32(out.size - base),
      instructions: u32(cut.instructions - before.instructions),
      condition: cut.condition,
      target,
    })
  }
}
