// Cuts the method that's being assembled into stretches, each with the condition that chooses it.

import ./blocks { BlockLine, Blocks }
import ./body { Draft, Mark }
import ./buffer { Buffer }
import ./program { Program }
import ./stretches { Condition, Place, Stretch }
import ./switches
import ./words { Mistake }

// Where a stretch ends, after how many of the method's instructions, and the label that's named
// there if it ends with a jump.
data Cut { mark: Mark, instructions: Size, condition: Condition?, label: Size? }

pub type Cutter {
  pub readonly blocks: Blocks = Blocks.new(),
  pub readonly has_blocks: Bool = false,
  conditions: List<Condition> = [],  // for each open block, that of the part that has been reached
  cuts: List<Cut> = [],
}

pub fn Cutter.new() -> Cutter { Cutter {} }

pub inline fn Cutter.begin(edit self, draft: Draft) {
  @has_blocks = false
  @cuts.clear()
  @cut(draft, 0)
}

// The number of the stretch that's being assembled.
pub inline fn Cutter.stretch(self) -> Size { @cuts.size }

pub inline fn Cutter.cut(edit self, draft: Draft, instructions: Size, label: Size? = none) {
  @cuts.push(Cut { mark: draft.mark(), instructions, condition: @conditions.last(), label })
}

pub fn Cutter.add_line(
  edit self,
  program: Program,
  line: BlockLine,
  at: Size,
  draft: Draft,
  instructions: Size,
) fails Mistake {
  around = u32(@stretch())
  @cut(draft, instructions)
  @has_blocks = true
  @blocks.follow(line, at)
  match line {
    :when(name) => {
      switch = program.find_switch(name) else fail switches.unknown(name)
      @conditions.push(Condition { around, switch: u32(switch), is_on: true })
    }
    :otherwise => @conditions[@conditions.size - 1].is_on = false
    :end => _ = @conditions.pop()
  }
}

// Whether the last instruction so far is in a block. The first cut after it ends its stretch.
pub inline fn Cutter.ends_in_block(self, instructions: Size) -> Bool {
  @has_blocks and @cuts.first_where(cut => cut.instructions == instructions)?.condition is not none
}

// Adds a method to `out`, with a stretch for each cut. The first has the counts, and is cut before
// any code. `place` gives a label's stretch, and how many of the method's instructions precede it.
pub fn Cutter.pack<E>(
  self,
  draft: Draft,
  counts: [Size; 2],
  edit out: Buffer,
  place: fn(Size) -> (Size, Size) fails E,
  add: fn(Stretch),
) fails E {
  (cuts, base) = (@cuts[..], out.size)
  body.put_numbers(edit out, counts)
  last = Place { stretch: u32(cuts.size), instructions: 0 }
  add(Stretch {
    start: 0,
    end: u32(out.size - base),
    instructions: 0,
    condition: none,
    target: last,
  })

  for number in 1..cuts.size {
    (before, cut, start) = (cuts[number - 1], cuts[number], out.size)
    draft.put_stretch(before.mark, cut.mark, edit out)
    target = cut.label.map(label => {
      (stretch, instruction) = place(label)
      Place {
        stretch: u32(stretch),
        instructions: u32(instruction - cuts[stretch - 1].instructions),
      }
    })

    add(Stretch {
      start: u32(start - base),
      end: u32(out.size - base),
      instructions: u32(cut.instructions - before.instructions),
      condition: cut.condition,
      target,
    })
  }
}
