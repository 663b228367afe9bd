// Why a packed body reads back with the gaps that were put in it.

part of body

// Some code as runs, the last of which is followed by this kind of gap.
spec fn runs(code: [u8], kind: u8) -> [u8] {
  require kind < 8
  decreases code.size

  if code.size <= max_run { return [u8(32 * kind + code.size)] + code }
  [u8(max_run)] + code[..max_run] + runs(code[max_run..], kind)
}

// The bytes are whole runs, and none of them ends a body.
pub spec fn is_open(bytes: [u8]) -> Bool {
  decreases bytes.size

  bytes.size == 0 or (first_gap(bytes) is not none and is_open(after_run(bytes)))
}

pub spec fn packs(bytes: [u8], uses: [Use]) -> Bool {
  is_open(bytes) and named(uses_in(bytes)) == uses
}

pub proof fn reads_on(first: [u8], rest: [u8]) {
  require is_open(first)
  decreases first.size
  claim uses_in(first + rest) == uses_in(first) + uses_in(rest)
  claim is_open(first + rest) == is_open(rest)

  if first.size > 0 {
    prove first_gap(first + rest) == first_gap(first)
    reads_on(after_run(first), rest)
  }
}

pub proof fn packs_both(first: [u8], uses: [Use], second: [u8], more: [Use]) {
  require packs(first, uses), packs(second, more)
  claim packs(first + second, uses + more)

  reads_on(first, second)
}

proof fn runs_pack(code: [u8], kind: u8, numbers: [u8]) {
  require kind <= then_wide_call, numbers.size == gap_size(kind)
  decreases code.size
  claim packs(runs(code, kind) + numbers, named([gap_in(kind, numbers)]))

  if code.size <= max_run {} else { runs_pack(code[max_run..], kind, numbers) }
}

proof fn runs_end(code: [u8], rest: [u8]) {
  decreases code.size
  claim named(uses_in(runs(code, then_end) + rest)) == []

  if code.size > max_run { runs_end(code[max_run..], rest) }
}

pub proof fn plain_code_packs(code: [u8]) { claim packs(plain_runs(code), []) }
