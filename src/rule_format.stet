// A rule in a table's file. Its first byte has the kind of rule in its high 4 bits.
//
//   0  unknown    The low bits are the reason.
//   1  outermost  The low bits are the base's register, and its offset follows.
//   2  known      The same, and then a byte with a bit for each kept register that has moved, and
//                 those registers' places: 0 to 15 for a register, 16 if it's lost, or 17 plus an
//                 offset's zigzag code.
//   3  baseless   It's outermost, and has no base. The low bits are 0.
//
// Offsets are zigzag LEB128, and places are LEB128. A register has moved if it isn't in its default
// place, so those that a lean table leaves out take no room.
import cursor { Cursor }
import leb128
import ./envelope { BadFile }
import ./machine { Register }
import ./rule { Base, Detail, Frame, Place, Reason, Rule, kept_count, kept_registers }

type Kind = unknown | outermost | known | baseless

const lost_place = 16
const first_stack_place = 17

pub fn write(rule: Rule, detail: Detail, edit output: List<u8>) {
  claim output == old output + rule_bytes(rule, detail)

  match rule {
    :unknown(reason) => output.push(u8(Int(Kind.unknown) * 16 + Int(reason)))
    :outermost(some(base)) => write_base(:outermost, base, edit output)
    :outermost(none) => output.push(u8(Int(Kind.baseless) * 16))
    :known(frame) => {
      write_base(:known, frame.base, edit output)
      write_places(frame.places, detail, edit output)
    }
  }
}

pub fn read_rule(edit input: Cursor, detail: Detail) -> Rule {
  claim every rule: Rule {
    if (old input.rest).starts_with(rule_bytes(rule, detail)) {
      succeeds and result == rule and old input.rest == rule_bytes(rule, detail) + input.rest
    }
  }

  first = input.u8()
  register = Register.all[first % 16]
  kind = Kind.all.get(first / 16) else fail BadFile.damaged
  match kind {
    :unknown => :unknown(Reason.all.get(first % 16) else fail BadFile.damaged)
    :outermost => :outermost(Base { register, offset: read_offset(edit input) })
    :known => {
      base = Base { register, offset: read_offset(edit input) }
      :known(Frame { base, places: read_places(edit input, detail) })
    }
    :baseless => if first % 16 == 0 { :outermost(none) } else { fail BadFile.damaged }
  }
}

fn write_base(kind: Kind, base: Base, edit output: List<u8>) {
  claim output == old output + [u8(Int(kind) * 16 + Int(base.register))] + offset_bytes(base.offset)

  output.push(u8(Int(kind) * 16 + Int(base.register)))
  leb128.put_zigzag(edit output, base.offset)
}

fn read_offset(edit input: Cursor) -> i32 {
  claim every offset: i32 {
    if (old input.rest).starts_with(offset_bytes(offset)) {
      succeeds and result == offset and old input.rest == offset_bytes(offset) + input.rest
    }
  }

  to_offset(input.varint())
}

fn write_places(places: [Place; kept_count], detail: Detail, edit output: List<u8>) {
  claim output == old output + places_bytes(places, detail)

  moved_at = output.size
  output.push(0)
  for kept, place in places {
    invariant output
      == old output + [moved_bits(places, detail, kept)] + moved_places(places, detail, kept)

    if place == detail.default_place(kept_registers[kept]) { continue }
    output[moved_at] |= u8(1) << kept
    leb128.put(edit output, place_code(place))
  }
}

fn place_code(place: Place) -> u64 {
  match place {
    :in_register(register) => u64(Int(register))
    :lost => lost_place
    :on_stack(offset) => first_stack_place + leb128.zigzag(offset)
  }
}

fn read_places(edit input: Cursor, detail: Detail) -> [Place; kept_count] {
  claim every written: [Place; kept_count] {
    if (old input.rest).starts_with(places_bytes(written, detail)) {
      succeeds
        and result == written
        and old input.rest == places_bytes(written, detail) + input.rest
    }
  }

  moved = input.u8()
  if moved >> kept_count != 0 { fail BadFile.damaged }

  var places = [Place.lost; kept_count]
  for kept, register in kept_registers {
    invariant every written: [Place; kept_count] {
      if (old input.rest).starts_with(places_bytes(written, detail)) {
        moved == moved_bits(written, detail, kept_count)
          and (every earlier in 0..kept { places[earlier] == written[earlier] })
          and old input.rest == [moved] + moved_places(written, detail, kept) + input.rest
      }
    }

    prove every written: [Place; kept_count] {
      if (old input.rest).starts_with(places_bytes(written, detail))
          and has_moved(written, detail, kept) {
        input.rest.starts_with(place_bytes(written[kept]))
      }
    } by {
      places_are_prefix(written, detail, kept + 1, kept_count)
    }

    places[kept] = if (moved >> kept) & 1 == 0 {
      detail.default_place(register)
    } else {
      read_place(edit input)
    }
  }

  places
}

fn read_place(edit input: Cursor) -> Place {
  claim every place: Place {
    if (old input.rest).starts_with(place_bytes(place)) {
      succeeds and result == place and old input.rest == place_bytes(place) + input.rest
    }
  }

  code = input.varint()
  if code < lost_place { return :in_register(Register.all[Int(code)]) }
  if code == lost_place { :lost } else { :on_stack(to_offset(code - first_stack_place)) }
}

fn to_offset(zigzag: u64) -> i32 { i32.of(leb128.from_zigzag(zigzag)) else fail BadFile.damaged }

pub spec fn rule_bytes(rule: Rule, detail: Detail) -> List<u8> {
  match rule {
    :unknown(reason) => [u8(Int(reason))]
    :outermost(some(base)) => [u8(16 + Int(base.register))] + offset_bytes(base.offset)
    :outermost(none) => [48]
    :known(frame) => [u8(32 + Int(frame.base.register))]
      + offset_bytes(frame.base.offset)
      + places_bytes(frame.places, detail)
  }
}

spec fn offset_bytes(offset: i32) -> List<u8> { leb128.encoding(leb128.zigzag(offset)) }
spec fn place_bytes(place: Place) -> List<u8> { leb128.encoding(place_code(place)) }

spec fn places_bytes(places: [Place; kept_count], detail: Detail) -> List<u8> {
  [moved_bits(places, detail, kept_count)] + moved_places(places, detail, kept_count)
}

spec fn has_moved(places: [Place; kept_count], detail: Detail, kept: Int) -> Bool {
  0 <= kept < kept_count and places[kept] != detail.default_place(kept_registers[kept])
}

// These two are for the first `count` kept registers.
spec fn moved_bits(places: [Place; kept_count], detail: Detail, count: Int) -> u8 {
  claim result < 128
  claim every kept in 0..kept_count {
    ((result >> kept) & 1 == 1) == (kept < count and has_moved(places, detail, kept))
  }

  if count <= 0 { return 0 }
  moved_bits(places, detail, count - 1)
    | if has_moved(places, detail, count - 1) { u8(1) << (count - 1) } else { 0 }
}

spec fn moved_places(places: [Place; kept_count], detail: Detail, count: Int) -> List<u8> {
  if count <= 0 { return [] }
  moved_places(places, detail, count - 1)
    + if has_moved(places, detail, count - 1) { place_bytes(places[count - 1]) } else { [] }
}

proof fn places_are_prefix(places: [Place; kept_count], detail: Detail, count: Int, more: Int) {
  require 0 <= count <= more
  claim moved_places(places, detail, count).is_prefix_of(moved_places(places, detail, more))
}

test "a rule reads back as it was written" (rule: Rule, detail: Detail) {
  var file = List<u8>()
  write(rule, detail, edit file)
  var input = cursor.new(file)
  expect read_rule(edit input, detail) == rule and input.is_at_end()
}

test "a first byte that no rule has is refused" {
  file = [each(u8(0x04), 0x31, 0x3f, 0x40)]
  var input = cursor.new(file)
  expect read_rule(edit input, each(Detail.all)) fails BadFile.damaged
}
