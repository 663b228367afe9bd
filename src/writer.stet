// Writes the download that a plan describes. download.stet gives the format.
//
// Each instruction is written as one instruction, whatever it has become. That keeps the targets of
// jumps right, and keeps each failure in its place.

part written, proofs/writer

import crc
import leb128 { encoding }
import ./body { Body, after_run, code_size, first_gap, uses_in }
import ./buffer { Buffer, unpacked }
import ./download { Opcode }
import ./names { Index, Names }
import ./plan { Dispatch, Plan }
import ./program { ClassId, Method, MethodId, Program, fetch_count }
import ./stretches { Chooser }
import ./words { Word }

// How many of the virtual calls in the kept methods have become each kind of call.
pub data CallCounts { direct: Size, virtual: Size, missing: Size }

pub data Summary {
  size: Size,
  classes: Size,
  methods: Size,
  calls: CallCounts,
  written: ProofOnly<Written>,
}

// A download is passed on in pieces of about this size, so the writer's own buffer stays small. A
// build keeps the pieces, and `switches` drops them.
const flush_size = 64 * 1024

type Writer {
  out: Buffer,
  flushed: Size = 0,
  sum: u32 = 0,
  sent: ProofOnly<List<u8>> = proof_only([]),
  gap_count: Size = 0,
  names: Names = Names.new(),  // those that have been spelled out
  name_index: Index,
  class_names: List<u32>,  // the number of each class's name, or 0 if it hasn't been written
  fillings: List<u64>,     // for each use, the bytes that fill its gaps
  opcode_counts: [Int; 32] = [0; 32],
}
  claim @sum == crc.crc32_of(0, @sent) and @flushed == @sent.size

spec fn Writer.output(self) -> [u8] { @sent + @out.contents() }

pub simd fn write(program: Program, plan: Plan, add: fn([u8])) -> Summary {
  proved require plan.is_of(program)

  // The download has the plan's classes and methods, in order, with its tables and its calls, and
  // then the sum of all that.
  claim {
    written = result.written
    written.bytes == with_sum(header(plan) + joined(written.classes) + joined(written.methods))
      and written.classes.size == plan.classes.ids.size
      and written.methods.size == plan.methods.ids.size
      and (every number, class in written.classes {
        class.rest == class_bytes(program, plan, number)
      })
      and every number, method in written.methods {
        method.rest == method_bytes(program, plan, number)
      }
  }

  // Rule 8: the size that it reports is that of those bytes, whatever `add` does with them.
  claim result.size == result.written.bytes.size

  (classes, ids) = (plan.classes.ids[..], plan.methods.ids[..])
  var writer = Writer {
    out: Buffer.new(min(64 * ids.size, flush_size + flush_size / 8)),
    name_index: Index.new(ids.size / 2),
    class_names: List.filled(program.class_count(), 0),
    fillings: List.filled_by(plan.dispatches.size, i => filling(plan, i)),
  }

  writer.out.put(download.magic)
  writer.put_number(classes.size)
  writer.put_number(ids.size)
  spec var class_entries = List<Entry>()
  for number, id in classes {
    invariant writer.output() == header(plan) + joined(class_entries)
      and class_entries.size == number
      and writer.gap_count == 0

    spec start = writer.out.size
    writer.put_class_name(program, id)
    spec entry = Entry {
      names: writer.out.contents()[start..],
      rest: class_bytes(program, plan, number),
    }

    prove writer.output() == header(plan) + joined(class_entries) + entry.names
    writer.put_class(program, plan, number)
    spec class_entries = class_entries + [entry]
    if writer.out.size >= flush_size { writer.flush(add) }
  }

  spec front = writer.output()
  spec var method_entries = List<Entry>()
  var next = 0, methods = List<Method>(), names = List<Name>(), chooser = Chooser.new()
  while next < ids.size {
    invariant 0 <= next <= ids.size
      and writer.has_written(program, plan, front, method_entries, next)

    program.fetch(ids[next..].first_items(fetch_count), edit methods)
    writer.fetch_names(methods, edit names)
    for i, method in methods {
      invariant writer.has_written(program, plan, front, method_entries, next + i)

      spec start = writer.out.size
      writer.put_method_name(program, method, names[i])
      spec entry = Entry {
        names: writer.out.contents()[start..],
        rest: method_bytes(program, plan, next + i),
      }

      prove writer.output() == front + joined(method_entries) + entry.names
      method.choose(program.settings(), edit chooser)
      body = method.body(chooser)
      prove body.rest() == program.packed(ids[next + i])
      proof gaps_line_up(program, ids, next + i)
      writer.put_code(plan, body)
      spec method_entries = method_entries + [entry]
    }

    next += methods.size
    if writer.out.size >= flush_size { writer.flush(add) }
  }

  writer.flush(add)
  writer.out.put(writer.sum.le_bytes())
  writer.flush(add)
  calls = CallCounts {
    direct: writer.opcode_counts[Int(Opcode.call_direct)],
    virtual: writer.opcode_counts[Int(Opcode.call_virtual)],
    missing: writer.opcode_counts[Int(Opcode.call_missing)],
  }

  Summary {
    size: writer.flushed,
    classes: classes.size,
    methods: ids.size,
    calls,
    written: proof_only(
      Written { bytes: writer.sent, classes: class_entries, methods: method_entries }
    ),
  }
}

// Returns the opcode and operand that a use becomes, with how many bytes they take in the top byte.
inline fn filling(plan: Plan, position: Size) -> u64 {
  claim is_filling(plan, position, result)

  use = plan.uses.all[position]
  (opcode, operand) = if use.kind is :virtual_call {
    match plan.dispatches[position] {
      :missing => return u64(Int(Opcode.call_missing)) | (1 << 56)
      :direct(callee) => (Opcode.call_direct, plan.methods.number(callee))
      :virtual(slot) => (Opcode.call_virtual, slot)
    }
  } else if use.kind is :plain_call {
    (Opcode.call_plain, plan.methods.number(use.method()))
  } else if use.kind is :create {
    (Opcode.create, plan.classes.number(use.class()))
  } else {
    return 0
  }

  packed_instruction(opcode, operand)
}

inline fn packed_instruction(opcode: Opcode, operand: u32) -> u64 {
  claim result >> 56 <= 8
    and unpacked(result, result >> 56) == opcode_byte(opcode) + encoding(operand)

  (bytes, size) = buffer.packed_number(operand)
  packed = u64(Int(opcode)) | (bytes << 8) | (u64(size + 1) << 56)
  prove packed >> 56 == size + 1 and byte_of(packed, 0) == Int(opcode)
  prove every k in 0..5 { byte_of(packed, k + 1) == byte_of(bytes, k) } by bits
  packed
}

data Name { word: Word, hash: u32 = 0 }

inline fn Name.of(word: Word) -> Name { Name { word, hash: word.hash() } }

// Each loop starts to load what the next one reads.
inline fn Writer.fetch_names(self, methods: [Method], edit names: List<Name>) {
  from methods

  for method in methods {
    method.piece.method_names.prefetch(method.index)
    method.piece.methods.prefetch(method.index)
  }

  names.clear()
  for method in methods {
    name = method.name()
    name.text.prefetch(name.at)
    name.text.prefetch(name.at + 31)
    names.push(Name { word: name })
  }

  for edit name in names {
    name.hash = name.word.hash()
    @name_index.prefetch(name.hash)
  }
}

fn Writer.flush(edit self, add: fn([u8])) {
  claim @sent == (old self).output() and @out.size == 0

  // No claim can name a call of `add`, so this is the one place that calls it and notes what it
  // got.
  add(@out.contents())

  // A sum that's carried from piece to piece is the sum of them all.
  proof crc.crc32_of_concatenation(0, @sent, @out.contents())
  @sent = proof_only(@output())
  @flushed += @out.size
  @sum = crc.crc32(@sum, @out.contents())
  @out.clear()
}

const no_text = words.padded("")

inline fn Writer.put_class(edit self, program: Program, plan: Plan, number: Size) {
  claim @out.contents() == (old @out).contents() + class_bytes(program, plan, number)

  @put_number(program.class(plan.classes.ids[number]).field_count)
  table = plan.tables[number]
  @put_number(table.size)
  spec front = @out.contents()
  for done, method in table {
    invariant @out.contents() == front + table[..done].flat_map(id => method_number(plan, id))

    @put_number(plan.methods.number(method))
  }
}

inline fn Writer.put_method_name(edit self, program: Program, method: Method, name: Name) {
  claim (old @out).contents().is_prefix_of(@out.contents())

  if method.owner() is some(class) {
    @put_class_name(program, class)
  } else {
    _ = @put_name(Name.of(Word { text: no_text, at: 0, size: 0 }))
  }

  _ = @put_name(name)
}

inline fn Writer.put_code(edit self, plan: Plan, whole: Body) {
  proved require are_fillings(plan, @fillings)
  proved require @gap_count <= plan.uses.seen.size
    and uses_in(whole.rest()).is_prefix_of(plan.uses.seen[@gap_count..])
  claim @out.contents() == (old @out).contents() + filled(plan, whole.rest(), old @gap_count)
  claim @gap_count == old @gap_count + uses_in(whole.rest()).size

  var body = whole
  loop {
    invariant @out.contents() + filled(plan, body.rest(), @gap_count)
      == (old @out).contents() + filled(plan, whole.rest(), old @gap_count)
    invariant @gap_count + uses_in(body.rest()).size == old @gap_count + uses_in(whole.rest()).size
    invariant @gap_count <= plan.uses.seen.size
      and uses_in(body.rest()).is_prefix_of(plan.uses.seen[@gap_count..])

    spec rest = body.rest()
    (start, size) = body.code()
    @out.put_short(body.bytes, start, size)
    spec code = body.bytes[start..start + size]
    if body.next_gap() is none { return }

    prove filled(plan, rest, @gap_count)
      == code
        + instruction(plan, plan.uses.gaps[@gap_count])
        + filled(plan, body.rest(), @gap_count + 1)
    bytes = @fillings[plan.uses.gaps[@gap_count]]
    @gap_count += 1
    if plan.uses.gaps.get(@gap_count + 16) is some(later) { @fillings.prefetch(later) }
    @out.put_packed(bytes, Int(bytes >> 56))
    @opcode_counts[Int(u8.wrap(bytes))] += 1
  }
}

inline fn Writer.put_class_name(edit self, program: Program, class: ClassId) {
  claim (old @out).contents().is_prefix_of(@out.contents())

  number = @class_names[Int(class)]
  if number != 0 { return @put_number(number) }
  @class_names[Int(class)] = @put_name(Name.of(program.class_name(class)))
}

// Returns the name's number, counting from 1.
inline fn Writer.put_name(edit self, hashed: Name) -> u32 {
  claim (old @out).contents().is_prefix_of(@out.contents())

  (name, hash) = (hashed.word, hashed.hash)
  if @name_index.find(hash, i => @names.get(i).is_same(name)) is some(i) {
    @put_number(i + 1)
    return i + 1
  }

  @name_index.add(hash, u32(@names.count()))
  @names.add(name)
  @out.put_byte(0)
  @put_number(name.size)
  name.put(edit @out)
  u32(@names.count())
}

inline fn Writer.put_number(edit self, number: Size) { @out.put_number(u64(number)) }
