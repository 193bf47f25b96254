// A rule in a table's file. Its first byte has the kind of rule in its high 4 bits.
//
//   0  unknown    The low bits are the reason.
//   1  outermost  The low bits are the base's register, and its offset follows.
//   2  known      The same, and then a byte with a bit for each kept register that has moved, and
//                 those registers' places: 0 to 15 for a register, 16 if it's lost, or 17 plus an
//                 offset's zigzag code.
//
// Offsets are zigzag LEB128, and places are LEB128.
import cursor { Cursor }
import leb128
import ./envelope { BadFile }
import ./machine { Register }
import ./rule { Base, Frame, Place, Reason, Rule, kept_count, kept_registers }

type Kind = unknown | outermost | known

const lost_place = 16
const first_stack_place = 17

pub fn write(rule: Rule, edit output: List<u8>) {
  match rule {
    :unknown(reason) => output.push(u8(Int(Kind.unknown) * 16 + Int(reason)))
    :outermost(base) => write_base(:outermost, base, edit output)
    :known(frame) => {
      write_base(:known, frame.base, edit output)
      write_places(frame.places, edit output)
    }
  }
}

pub fn read_rule(edit input: Cursor) -> Rule {
  first = input.u8()
  register = Register.all[first % 16]
  kind = Kind.all.get(first / 16) else fail BadFile.damaged
  match kind {
    :unknown => :unknown(Reason.all.get(first % 16) else fail BadFile.damaged)
    :outermost => :outermost(Base { register, offset: to_offset(input.varint()) })
    :known => {
      base = Base { register, offset: to_offset(input.varint()) }
      :known(Frame { base, places: read_places(edit input) })
    }
  }
}

fn write_base(kind: Kind, base: Base, edit output: List<u8>) {
  output.push(u8(Int(kind) * 16 + Int(base.register)))
  leb128.put_zigzag(edit output, base.offset)
}

fn write_places(places: [Place; kept_count], edit output: List<u8>) {
  moved_at = output.size
  output.push(0)
  for kept, place in places {
    if place == :in_register(kept_registers[kept]) { continue }
    output[moved_at] |= u8(1) << kept
    leb128.put(edit output, match place {
      :in_register(register) => u64(Int(register))
      :lost => lost_place
      :on_stack(offset) => first_stack_place + leb128.zigzag(offset)
    })
  }
}

fn read_places(edit input: Cursor) -> [Place; kept_count] {
  moved = input.u8()
  if moved >> kept_count != 0 { fail BadFile.damaged }

  var places = [Place.lost; kept_count]
  for kept, register in kept_registers {
    places[kept] = if (moved >> kept) & 1 == 0 {
      :in_register(register)
    } else {
      to_place(input.varint())
    }
  }

  places
}

fn to_place(code: u64) -> Place {
  if code < lost_place { return :in_register(Register.all[Int(code)]) }
  if code == lost_place { :lost } else { :on_stack(to_offset(code - first_stack_place)) }
}

fn to_offset(zigzag: u64) -> i32 { i32.of(leb128.from_zigzag(zigzag)) else fail BadFile.damaged }

test "a rule reads back as it was written" (rule: Rule) {
  var file = List<u8>()
  write(rule, edit file)
  var input = cursor.new(file)
  expect read_rule(edit input) == rule and input.is_at_end()
}
