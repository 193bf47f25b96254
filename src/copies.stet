// Which registers and which words of the frame hold what the kept registers held on entry. Each
// copy that's listed here is proved to be true, a step at a time, and nothing here is a guess.
import ./layout { Layout }
import ./machine { Instruction, Register }
import ./register_sets { Kept, Registers, bit, own_bit }
import ./rule { kept_count, kept_registers }
import ./semantics { State, Step }

pub data Save { kept: Kept, offset: i32 }

// Real code saves a register once or twice. Only listing the highest copies keeps the work in
// proportion to the program's size.
const max_saves_each = 4

pub type Copies {
  pub readonly holders: [Registers; kept_count],
  pub readonly saves: List<Save>,  // From the highest offset down.
}

pub spec fn Copies.is_in_order(self) -> Bool {
  every j in 0..@saves.size {
    every i in 0..j { @saves[i].offset > @saves[j].offset }
  }
}

pub spec fn Copies.holds(self, kept: Int, register: Register) -> Bool {
  0 <= kept < kept_count and (@holders[kept] >> Int(register)) & 1 == 1
}

// Whether each register and word that's listed really has what it's said to.
pub spec fn Copies.describes(self, state: State, entry: State) -> Bool {
  (every kept in 0..kept_count {
    every register: Register {
      if @holds(kept, register) { state.get(register) == entry.get(kept_registers[kept]) }
    }
  })
    and every save in @saves {
      state.word(entry.base_plus(save.offset)) == entry.get(kept_registers[save.kept])
    }
}

// The calling convention: no saved word is overwritten by a callee, or through an address that
// isn't at a fixed distance from the frame.
pub spec fn Copies.are_respected(
  self,
  instruction: Instruction,
  layout: Layout,
  run: Step,
) -> Bool {
  if instruction is :call(_) | :call_register(_) | :store(_, _, _) | :push(_)
      and layout.accessed is none {
    every save in @saves {
      address = run.entry.base_plus(save.offset)
      run.after.word(address) == run.before.word(address)
    }
  }
}

pub spec fn Copies.lists_no_more_than(self, earlier: Copies) -> Bool {
  @holders == earlier.holders
    and (every save in @saves { earlier.saves.has(save) })
    and if earlier.is_in_order() { @is_in_order() }
}

pub fn Copies.on_entry() -> Copies {
  var holders = [Registers(0); kept_count]
  for kept, register in kept_registers { holders[kept] = bit(register) }
  Copies { holders, saves: [] }
}

// Keeps the copies that the other path has too, and returns whether any was dropped.
pub fn Copies.merge(edit self, other: Copies) -> Bool {
  before = (@holders, @saves.size)
  for kept in 0..kept_count { @holders[kept] &= other.holders[kept] }
  @saves.retain(save => other.saves.has(save))
  (@holders, @saves.size) != before
}

pub fn Copies.kept_in(self, register: Register) -> Kept? {
  claim if result is some(kept) { @holds(kept, register) }

  u8(try @holders.find_where(holders => holders & bit(register) != 0))
}

pub fn Copies.kept_at(self, accessed: i32?) -> Kept? {
  claim if result is some(kept) {
    accessed is some(offset) and @saves.has(Save { kept, offset })
  }

  offset = try accessed
  @saves.first_where(save => save.offset == offset)?.kept
}

pub fn Copies.highest_save(self, kept: Kept) -> i32? {
  @saves.first_where(save => save.kept == kept)?.offset
}

// The kept registers whose values are in some register.
pub fn Copies.in_registers(self) -> Registers {
  var found = Registers(0)
  for kept, register in kept_registers {
    if @holders[kept] != 0 { found |= bit(register) }
  }

  found
}

// The kept registers whose values are in some word.
pub fn Copies.in_words(self) -> Registers {
  var found = Registers(0)
  for save in @saves { found |= own_bit(save.kept) }
  found
}

// The kept registers that aren't known to have their own values.
pub fn Copies.out_of_place(self) -> Registers {
  var found = Registers(0)
  for kept, register in kept_registers { found |= ~@holders[kept] & bit(register) }
  found
}

pub fn Copies.put(edit self, register: Register, value: Kept?) {
  claim every kept in 0..kept_count {
    every other: Register {
      @holds(kept, other)
        == if other == register { value == kept } else { (old self).holds(kept, other) }
    }
  }

  for edit holders in @holders { holders &= ~bit(register) }
  if value is some(kept) { @holders[kept] |= bit(register) }
}

// Which of a value's copies in the frame a store has made.
pub type NewCopy =
  | first
  | further
  | one_too_many  // The lowest is no longer listed.

// Returns none if it makes no copy in the frame.
pub fn Copies.store(edit self, offset: i32, value: Kept?) -> NewCopy? {
  claim @holders == old @holders
  claim if (old self).is_in_order() { @is_in_order() }
  claim every save in @saves {
    if offset == save.offset { value == save.kept } else { (old @saves).has(save) }
  }

  @saves.retain(save => save.offset != offset)

  // Words from the base up belong to the caller.
  kept = try value
  if offset >= 0 { return none }

  count = @saves.count(save => save.kept == kept)
  @saves.insert(@saves.partition_point(save => save.offset > offset), Save { kept, offset })
  if count >= max_saves_each and @saves.find_last_where(save => save.kept == kept) is some(lowest) {
    _ = @saves.remove(lowest)
    return :one_too_many
  }

  if count == 0 { :first } else { :further }
}

pub fn Copies.forget_scratch(edit self) {
  claim every kept in 0..kept_count {
    every register: Register {
      @holds(kept, register)
        == ((old self).holds(kept, register) and semantics.is_preserved(register))
    }
  }

  for register in machine.volatile_registers { @put(register, none) }
}

pub fn Copies.forget_below(edit self, sp: i32) {
  claim @lists_no_more_than(old self)
  claim if (old self).is_in_order() {
    every save in @saves { save.offset >= sp }
  }

  while @saves.last() is some(lowest) and lowest.offset < sp { @saves.pop() }
}

pub fn Copies.forget_words(edit self, registers: Registers) {
  claim @lists_no_more_than(old self)

  @saves.retain(save => registers & own_bit(save.kept) == 0)
}

// Forgets all but the highest word that has each register's value.
pub fn Copies.forget_lower_words(edit self, registers: Registers) {
  claim @lists_no_more_than(old self)

  for kept, register in kept_registers {
    if registers & bit(register) != 0 and @highest_save(u8(kept)) is some(highest) {
      @saves.retain(save => save.kept != kept or save.offset == highest)
    }
  }
}
