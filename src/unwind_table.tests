import ./derive { Call }
import ./rule { Base }
import ./samples { build, one_body }

fn derived_with(rule_count: Size, take rule_numbers: List<u32>) -> Derived {
  rules = List.filled_by(rule_count, n => Rule.outermost(Base { register: :sp, offset: i32(n) }))
  bodies = one_body(rule_numbers.size)
  Derived { program: ProgramId(1), rules, rule_numbers, calls: [], bodies }
}

fn check_packing(derived: Derived) {
  packed = from_file(pack(derived).to_file())
  for at in 0..derived.rule_numbers.size { expect packed.lookup(u32(at)) == derived.rule_at(at) }

  // The rows cover the code, and no two neighbors could be merged.
  var end = 0
  for row in packed.rows() {
    expect row.start == end and packed.rules[row.rule_number] == derived.rule_at(row.end - 1)
    expect end == 0 or derived.rule_at(end - 1) != derived.rule_at(end)
    end = row.end
  }

  expect end == derived.rule_numbers.size
}

type FewRules = u32 where it < 3

test "a lookup in the file gives the derived rule" (runs: List<(FewRules, u8)>) {
  var numbers: List<u32> = [0]
  for (number, length) in runs { numbers.grow_by(length, number) }
  check_packing(derived_with(3, numbers))
}

test "rule numbers of one, two and three bytes" {
  count = each(1, 256, 257, 65_536, 65_537)
  check_packing(derived_with(count, [u32(count - 1), 0, u32(count / 2)]))
}

test "targets and bodies of one, two and three bytes" {
  size = each(255, 256, 257, 65_535, 65_536, 65_537)
  last = u32(size - 1)
  var derived = derived_with(1, List.filled(size, 0))
  derived.calls = [Call { at: 0, target: last }, Call { at: last, target: none }]
  derived.bodies.numbers[last] = last
  packed = from_file(pack(derived).to_file())
  expect packed.fits(0, last) and not packed.fits(0, last - 1)
  expect packed.fits(last, 0) and not packed.fits(last, last)
}

test "code that isn't studied takes no room for bodies" {
  dead = " / ret".repeat(200)
  packed = pack(derive.derive(build("start: call f / halt {dead} / f: ret {dead}")))
  expect packed.bodies.numbers == [0, 202]
}

const small = "start: call f / halt / f: push lr / set r0, 1 / callr r0 / pop lr / ret"

test "a table's bytes, worked out by hand" {
  packed = pack(derive.derive(build(small)))
  file = packed.to_file()
  expect file[12..file.size - 4] == concat([
    [u8(7), 0, 0, 0, 4, 0, 0, 0],                     // 7 instructions and 4 rules
    [u8(0x00), 0x1f, 0, 0x2f, 0, 0, 0x2f, 8, 1, 24],  // unreached, outermost, sp+0, sp+4
    [u8(2), 0, 0, 4],                                 // the calls
    [u8(2), 7],                                       // their targets
    [u8(2), 0, 0, 2, 0, 2],                           // where bodies start, and their numbers
    [u8(0), 0],                                       // no body is named by an addr
    [u8(4), 0, 0, 2, 3, 6],                           // where rows start
    [u8(1), 2, 3, 2],                                 // the rows' rules
  ])
  expect packed.is_call(4) and not packed.is_call(3)
}

test "damage that the checksum misses is refused, or leaves a table that can be used" {
  full = derive.derive(build(small))
  derived = each(full, full.to_lean())
  file = pack(derived).to_file()
  for at in 0..file.size - 8 {
    for byte in 0..=u8(255) {
      var contents = copy file[4..file.size - 4]
      contents[at] = byte
      packed = from_file(envelope.seal(file_kind(derived.detail), contents)) catch _ { continue }
      for row in packed.rows() {
        expect packed.lookup(row.start) == packed.rules[row.rule_number]
        for call in 0..u32(packed.code_size) {
          expect packed.is_call(call) or not packed.fits(call, row.start)
        }
      }
    }
  }
}

test "a file whose neighboring rows have the same rule is refused" {
  file = pack(derived_with(3, [0, 1, 2])).to_file()
  var contents = copy file[4..file.size - 4]
  expect contents[16..22] == [0x1f, 0, 0x1f, 2, 0x1f, 4] and contents.ends_with([0, 1, 2])

  // Either the last row gets the number before it, or the last rule becomes the one before it.
  (at, byte) = each((contents.size - 1, u8(1)), (21, u8(2)))
  contents[at] = byte
  expect from_file(envelope.seal(:unwind_table, contents)) fails :damaged
}

test "a lean table's bytes, worked out by hand" {
  file = pack(derive.derive(build("start: call f / f: set s0, 1 / set fp, 1 / trap")).to_lean())
    .to_file()
  expect file.starts_with("TRUL") and from_file(file).detail == :lean
  expect file[12..file.size - 4] == concat([
    [u8(4), 0, 0, 0, 4, 0, 0, 0],                        // 4 instructions and 4 rules
    [u8(0x00), 0x1f, 0, 0x2f, 0, 0, 0x2f, 0, 0x40, 16],  // unreached, outermost, sp+0, and fp=?
    [u8(1), 0, 0, 1],                                    // the call and its target
    [u8(2), 0, 0, 1, 0, 1, 0, 0],                        // the bodies
    [u8(3), 0, 0, 1, 3, 1, 2, 3],                        // where rows start, and their rules
  ])
}

test "a lean table that gives a place for a register that it leaves out is refused" {
  file = pack(derive.derive(build("start: call f / f: push s0 / set s0, 1 / trap"))).to_file()
  expect from_file(envelope.seal(:lean_table, file[4..file.size - 4])) fails :damaged
}

test "a table isn't read as the other kind if its first bytes are changed" {
  full = derive.derive(build(small))
  (derived, magic) = each((full, "TRUL"), (full.to_lean(), "TRU2"))
  expect from_file(concat([magic, pack(derived).to_file()[4..]])) fails :damaged
}
