// Writes the download that a plan describes. download.stet gives the format.
//
// Each instruction is written as one instruction, whatever it has become. That keeps the targets of
// jumps right, and keeps each failure in its place.

import ./buffer { Buffer }
import ./download { Opcode }
import ./names { Index, Names }
import ./plan { Dispatch, Plan }
import ./program { ClassId, Method, Program, fetch_count }
import ./words { Word }

// How many of the virtual calls in the kept methods have become each kind of call.
pub data CallCounts { direct: Size, virtual: Size, missing: Size }

pub data Summary { size: Size, classes: Size, methods: Size, calls: CallCounts }

// A download is passed on in pieces of about this size, while they're still in the cache.
const flush_size = 64 * 1024

type Writer {
  out: Buffer,
  flushed: Size = 0,
  gap_count: Size = 0,
  names: Names = Names.new(),  // those that have been spelled out
  name_index: Index,
  class_names: List<u32>,  // the number of each class's name, or 0 if it hasn't been written
  fillings: List<u64>,     // for each use, the bytes that fill its gaps
  opcode_counts: [Int; 32] = [0; 32],
}

pub simd fn write<E>(program: Program, plan: Plan, add: fn([u8]) fails E) -> Summary fails E {
  (classes, ids) = (plan.classes.ids[..], plan.methods.ids[..])
  var writer = Writer {
    out: Buffer.new(min(64 * ids.size, flush_size + flush_size / 8)),
    name_index: Index.new(ids.size / 2),
    class_names: List.filled(program.class_count(), 0),
    fillings: List.filled_by(plan.dispatches.size, i => filling(plan, i)),
  }

  writer.out.put(download.magic)
  writer.put_number(classes.size)
  writer.put_number(ids.size)
  for number, id in classes {
    writer.put_class_name(program, id)
    writer.put_number(program.class(id).field_count)
    writer.put_number(plan.tables[number].size)
    for method in plan.tables[number] { writer.put_number(plan.methods.number(method)) }
    if writer.out.size >= flush_size { writer.flush(add) }
  }

  var methods = List<Method>(), names = List<Name>()
  for batch in ids.chunks(fetch_count) {
    program.fetch(batch, edit methods)
    writer.fetch_names(methods, edit names)
    for i, method in methods { writer.put_method(program, plan, method, names[i]) }
    if writer.out.size >= flush_size { writer.flush(add) }
  }

  writer.flush(add)
  calls = CallCounts {
    direct: writer.opcode_counts[Int(Opcode.call_direct)],
    virtual: writer.opcode_counts[Int(Opcode.call_virtual)],
    missing: writer.opcode_counts[Int(Opcode.call_missing)],
  }

  Summary { size: writer.flushed, classes: classes.size, methods: ids.size, calls }
}

// Returns the opcode and operand that a use becomes, with how many bytes they take in the top byte.
inline fn filling(plan: Plan, position: Size) -> u64 {
  use = plan.uses.all[position]
  (opcode, operand) = if use.kind is :virtual_call {
    match plan.dispatches[position] {
      :missing => return u64(Int(Opcode.call_missing)) | (1 << 56)
      :direct(callee) => (Opcode.call_direct, plan.methods.number(callee))
      :virtual(slot) => (Opcode.call_virtual, slot)
    }
  } else if use.kind is :plain_call {
    (Opcode.call_plain, plan.methods.number(use.method()))
  } else if use.kind is :create {
    (Opcode.create, plan.classes.number(use.class()))
  } else {
    return 0
  }

  (bytes, size) = buffer.packed_number(operand)
  u64(Int(opcode)) | (bytes << 8) | (u64(size + 1) << 56)
}

data Name { word: Word, hash: u32 = 0 }

inline fn Name.of(word: Word) -> Name { Name { word, hash: word.hash() } }

// Each loop starts to load what the next one reads.
inline fn Writer.fetch_names(self, methods: [Method], edit names: List<Name>) {
  from methods

  for method in methods {
    method.piece.method_names.prefetch(method.index)
    method.piece.methods.prefetch(method.index)
  }

  names.clear()
  for method in methods {
    name = method.name()
    name.text.prefetch(name.at)
    name.text.prefetch(name.at + 31)
    names.push(Name { word: name })
  }

  for edit name in names {
    name.hash = name.word.hash()
    @name_index.prefetch(name.hash)
  }
}

fn Writer.flush<E>(edit self, add: fn([u8]) fails E) fails E {
  add(@out.contents())
  @flushed += @out.size
  @out.clear()
}

const no_text = words.padded("")

inline fn Writer.put_method(edit self, program: Program, plan: Plan, method: Method, name: Name) {
  if method.owner() is some(class) {
    @put_class_name(program, class)
  } else {
    _ = @put_name(Name.of(Word { text: no_text, at: 0, size: 0 }))
  }

  _ = @put_name(name)
  var body = method.body()
  loop {
    (start, size) = body.code()
    @out.put_short(body.bytes, start, size)
    if body.next_gap() is none { return }

    bytes = @fillings[plan.uses.gaps[@gap_count]]
    @gap_count += 1
    if plan.uses.gaps.get(@gap_count + 16) is some(later) { @fillings.prefetch(later) }
    @out.put_packed(bytes, Int(bytes >> 56))
    @opcode_counts[Int(u8.wrap(bytes))] += 1
  }
}

inline fn Writer.put_class_name(edit self, program: Program, class: ClassId) {
  number = @class_names[Int(class)]
  if number != 0 { return @put_number(number) }
  @class_names[Int(class)] = @put_name(Name.of(program.class_name(class)))
}

// Returns the name's number, counting from 1.
inline fn Writer.put_name(edit self, hashed: Name) -> u32 {
  (name, hash) = (hashed.word, hashed.hash)
  if @name_index.find(hash, i => @names.get(i).is_same(name)) is some(i) {
    @put_number(i + 1)
    return i + 1
  }

  @name_index.add(hash, u32(@names.count()))
  @names.add(name)
  @out.put_byte(0)
  @put_number(name.size)
  name.put(edit @out)
  u32(@names.count())
}

inline fn Writer.put_number(edit self, number: Size) { @out.put_number(u64(number)) }
