import ./running { built }

const every_instruction = """
  class A
    field x:int
    method f -> int
      local n:int
      n = get self x
      return n
  class B extends A
    method f -> int
      local n:int
      n = super f
      return n
  class C extends A
  function main
    local a:A b:B c:C n:int
    a = new A
    b = new B
  top:
    a = move b
    n = const -7
    n = less n n
    set a x n
    n = call a f
    call b f
    call c f
    print n
    jump_if n top
    jump out
  out:
    return
  """

test "every kind of instruction is shown" {
  bytes = built("", every_instruction)
  expect show(download.read(bytes)).trim_end() == """
    class A, 1 field
      slot 0: A.f
    class B, 1 field
      slot 0: B.f
    method main, 0 parameters
      0: r0 = new A
      1: r1 = new B
      2: r0 = move r1
      3: r3 = const -7
      4: r3 = less r3 r3
      5: set r0 0 r3
      6: r3 = call_virtual 0 r0
      7: call_direct B.f r1
      8: call_missing r2
      9: print r3
      10: jump_if r3 2
      11: jump 12
      12: return
    method A.f, 1 parameter
      0: r1 = get r0 0
      1: return r1
    method B.f, 1 parameter
      0: r1 = invoke A.f r0
      1: return r1
    """
}
