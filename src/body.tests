// A body's code, and each gap with its offset in that code.
pub data Unpacked { code: List<u8> = [], gaps: List<(Size, Named)> = [] }

pub type Named = create(ClassId) | plain_call(MethodId) | virtual_call(Selector)

pub fn read_back(take body: Body) -> Unpacked {
  var found = Unpacked {}
  loop {
    (start, size) = body.code()
    found.code.extend(body.bytes[start..start + size])
    use = body.next_gap() else return found
    match use.kind {
      :nothing => {}
      :create => found.gaps.push((found.code.size, :create(use.class())))
      :plain_call => found.gaps.push((found.code.size, :plain_call(use.method())))
      :virtual_call => found.gaps.push((found.code.size, :virtual_call(use.selector())))
    }
  }
}

type Step = code(List<u8>) | create(u32) | plain_call(u32) | virtual_call(u32, u32) | jump(u16)

test "a body reads back as it was drafted" (steps: List<Step>, counts: (u8, u8, u16)) {
  var draft = Draft.new(), expected = Buffer.new(0), gaps = List<(Size, Named)>()
  for count in [u64(counts.0), counts.1, counts.2] { expected.put_number(count) }
  draft.begin()
  for step in steps {
    match step {
      :code(bytes) => {
        draft.code.put(bytes.repeat(3))
        expected.put(bytes.repeat(3))
      }
      :create(class) => {
        draft.create(ClassId(class))
        gaps.push((expected.size, :create(ClassId(class))))
      }
      :plain_call(method) => {
        draft.plain_call(MethodId(method))
        gaps.push((expected.size, :plain_call(MethodId(method))))
      }
      :virtual_call(class, slot) => {
        selector = Selector { class: ClassId(class), slot }
        draft.virtual_call(selector)
        gaps.push((expected.size, :virtual_call(selector)))
      }
      :jump(label) => {
        draft.jump_target(label)
        expected.put_number(u64(label) + 1)
      }
    }
  }

  var out = Buffer.new(0)
  sizes = Counts { parameters: counts.0, locals: counts.1, instructions: counts.2 }
  draft.finish(sizes, edit out, label => label + 1)
  expect read_back(Body { bytes: out.padded(), start: 0 })
    == Unpacked { code: expected.contents(), gaps }
}
