// The second half of the analysis: which registers and which words of the frame still hold what the
// kept registers held on entry.
import ./flow { Facts }
import ./layout { Layout }
import ./machine { Instruction, Register }
import ./register_sets { Kept, Registers, bit, outlasts_calls, own_bit }
import ./rule { kept_count, kept_registers }
import ./semantics { State, Step }

// What lies ahead of an instruction. A register is *restored* if the instruction can lead to a
// `ret`, and the register is known to be in place at every `ret` of its body.
pub data Outlook { can_return: Bool, restored: Registers }

pub data Save { kept: Kept, offset: i32 }

// Real code saves a register once or twice. Only listing the highest copies keeps the work in
// proportion to the program's size.
const max_saves_each = 4

// How many of the words that were pushed through a moving sp are counted, for the same reason.
const max_pushed = 8

// Not every copy in the frame is a save. It may be an argument or a local, which a callee or a
// pointer is free to change. So a register that outlasts calls is trusted before any word, and the
// highest word before the others.
//
// That only finds the save if it's listed here, and if the function hasn't finished with it. So
// once a value may be kept somewhere *unlisted*, its words are forgotten as soon as they may have
// been changed, unless the function is seen to go on and restore the register.
//
// While sp is *moving*, or at no fixed distance from the frame, the code doesn't show which words
// are freed.
pub type Copies {
  pub readonly holders: [Registers; kept_count],
  pub readonly saves: List<Save>,  // From the highest offset down.
  doubted: Registers,  // The kept registers whose words may have been changed, as spare copies.
  pub readonly unlisted: Registers,  // Those whose values may be kept somewhere unlisted.
  reloaded: Registers,  // The kept registers that may have been loaded back since they were saved.
  pushed: u8,  // So many words from a moving sp up were pushed through it, and aren't saves.
  given: Registers,  // The registers that were worked out from just arguments and constants.
  pub readonly is_outermost: Bool,
}

spec fn Copies.is_in_order(self) -> Bool {
  every j in 0..@saves.size {
    every i in 0..j { @saves[i].offset > @saves[j].offset }
  }
}

// Whether each register and word that's listed really has what it's said to.
pub spec fn Copies.describes(self, state: State, entry: State) -> Bool {
  (every kept in 0..kept_count {
    every register: Register {
      if @holds(kept, register) { state.get(register) == entry.get(kept_registers[kept]) }
    }
  })
    and every save in @saves {
      state.word(entry.base_plus(save.offset)) == entry.get(kept_registers[save.kept])
    }
}

// The calling convention: no saved word is overwritten by a callee, or through an address that
// isn't at a fixed distance from the frame.
spec fn Copies.are_respected(self, instruction: Instruction, layout: Layout, run: Step) -> Bool {
  if instruction is :call(_) | :call_register(_) | :store(_, _, _) | :push(_)
      and layout.accessed is none {
    every save in @saves {
      address = run.entry.base_plus(save.offset)
      run.after.word(address) == run.before.word(address)
    }
  }
}

pub fn Copies.on_entry(is_outermost: Bool) -> Copies {
  claim every state: State { result.describes(state, state) }
  claim result.is_in_order()

  var holders = [Registers(0); kept_count]
  for kept, register in kept_registers { holders[kept] = bit(register) }
  Copies {
    holders,
    saves: [],
    doubted: 0,
    unlisted: 0,
    reloaded: 0,
    pushed: 0,
    given: ~outlasts_calls,
    is_outermost,
  }
}

pub Copies is Facts {
  spec fn implies(self, other: Copies) -> Bool {
    (every kept in 0..kept_count { other.holders[kept] & @holders[kept] == other.holders[kept] })
      and other.doubted | @doubted == other.doubted
      and (every save in other.saves { @saves.has(save) })
      and other.unlisted | @unlisted == other.unlisted
      and other.reloaded | @reloaded == other.reloaded
      and other.pushed <= @pushed
      and other.given & @given == other.given
      and (@is_outermost or not other.is_outermost)
  }

  spec fn strength(self) -> Int {
    @holders.sum()
      + @saves.size
      + ~@doubted
      + ~@unlisted
      + ~@reloaded
      + @pushed
      + @given
      + Int(@is_outermost)
  }

  fn merge(edit self, other: Copies) -> Bool {
    // Where two paths meet, a register or a word has a copy just if it has that copy on both.
    claim every kept in 0..kept_count {
      every register: Register {
        @holds(kept, register) == ((old self).holds(kept, register) and other.holds(kept, register))
      }
    }

    claim every save: Save {
      @saves.has(save) == ((old @saves).has(save) and other.saves.has(save))
    }

    // Code that's also reached from a call is never taken for the end of the chain.
    claim @is_outermost == (old @is_outermost and other.is_outermost)
    claim result == (self != old self)
    claim if (old self).is_in_order() { @is_in_order() }

    before = @summary()
    @unlisted |= other.unlisted | @kept_differently(other)
    for kept in 0..kept_count { @holders[kept] &= other.holders[kept] }
    @doubted |= other.doubted
    @saves.retain(save => other.saves.has(save))
    @reloaded |= other.reloaded
    @pushed = min(@pushed, other.pushed)
    @given &= other.given
    @is_outermost = @is_outermost and other.is_outermost
    @summary() != before
  }
}

// Enough to tell whether a merge changed anything, since it never adds a save.
fn Copies.summary(self) -> ([Registers; kept_count], [Int; 7]) {
  (@holders, [@saves.size, @doubted, @unlisted, @reloaded, @pushed, @given, Int(@is_outermost)])
}

// The kept registers that two paths don't rely on the same place for. One path may just have left a
// register alone, but if it has loaded it back, it's done with the word.
fn Copies.kept_differently(self, other: Copies) -> Registers {
  if @holders == other.holders and @saves == other.saves { return 0 }

  var different = Registers(0)
  for kept, register in kept_registers {
    own = bit(register)
    keepers = (outlasts_calls & ~own) | ((@reloaded | other.reloaded) & own)
    if (@holders[kept] ^ other.holders[kept]) & keepers != 0
        or @highest_save(u8(kept)) != other.highest_save(u8(kept)) {
      different |= own
    }
  }

  different
}

pub spec fn Copies.holds(self, kept: Int, register: Register) -> Bool {
  0 <= kept < kept_count and (@holders[kept] >> Int(register)) & 1 == 1
}

pub fn Copies.step(edit self, instruction: Instruction, layout: Layout, ahead: Outlook) {
  // If they were true before the instruction, they're true after it.
  claim every run: Step {
    if (old self).describes(run.before, run.entry)
        and semantics.runs(instruction, run.before, run.after)
        and layout.is_true(instruction, run)
        and (old self).are_respected(instruction, layout, run) {
      @describes(run.after, run.entry)
    }
  }

  // No word is remembered below sp, where it may be overwritten.
  claim if (old self).is_in_order() {
    @is_in_order() and every save in @saves {
      if layout.sp_after is some(sp) { save.offset >= sp }
    }
  }

  @settle_unlisted(ahead.restored)
  match instruction {
    :add_immediate(a, b, 0) => @put(a, @kept_in(b))
    :set(a, _) | :add_immediate(a, _, _) | :compute(_, a, _, _) | :function_address(a, _) =>
      @put(a, none)
    :load(a, b, n) => {
      if layout.accessed is none { @load_unplaced(a, b, n, ahead.can_return) }
      @load(a, layout.accessed)
    }
    :store(a, _, _) => @store(layout.accessed, @kept_in(a), is_push: false)
    :push(a) => {
      @store(layout.accessed, @kept_in(a), is_push: true)
      @put(:sp, none)
    }
    :pop(a) => {
      @put(:sp, none)
      if layout.accessed is none { @load_unplaced(a, :sp, 0, ahead.can_return) }
      @load(a, layout.accessed)
    }
    :call(_) | :call_register(_) => {
      @forget_scratch()
      @doubt_spare_words()
    }
    :jump(_) | :switch(_, _) | :branch(_, _, _, _) | :ret | :halt | :trap | :illegal(_) => {}
  }

  @given = given_after(instruction, @given)

  // Whatever is below sp may be overwritten.
  if layout.sp_after is some(sp) {
    while @saves.last() is some(lowest) and lowest.offset < sp { @saves.pop() }
    @pushed = 0

    // Once the whole frame is freed, nothing is left in it for a tail jump's target to miss.
    if sp >= 0 and words_freed(instruction) != 0 { @unlisted = 0 }
  } else {
    @follow_moving_sp(instruction)
  }
}

spec fn Copies.lists_no_more_than(self, earlier: Copies) -> Bool {
  @holders == earlier.holders
    and (every save in @saves { earlier.saves.has(save) })
    and if earlier.is_in_order() { @is_in_order() }
}

fn Copies.settle_unlisted(edit self, restored: Registers) {
  claim @lists_no_more_than(old self)

  if @unlisted == 0 { return }
  @forget_words(@unlisted & @doubted & ~restored)

  // With just its highest word left, a value that's in no register can only be restored from there.
  for kept, register in kept_registers {
    invariant @lists_no_more_than(old self)

    if @unlisted & restored & bit(register) != 0 and @highest_save(u8(kept)) is some(highest) {
      @saves.retain(save => save.kept != kept or save.offset == highest)
    }
  }

  @unlisted &= ~restored | @in_registers()
}

fn given_after(instruction: Instruction, given: Registers) -> Registers {
  (written, sources) = match instruction {
    :set(a, _) | :function_address(a, _) => (a, Registers(0))
    :add_immediate(a, b, _) | :load(a, b, _) => (a, bit(b))
    :compute(_, a, b, c) => (a, bit(b) | bit(c))
    :pop(a) => (a, bit(:sp))
    :call(_) | :call_register(_) => return given & outlasts_calls
    else => return given
  }

  is_given = sources & ~given == 0 and written is not :sp
  if is_given { given | bit(written) } else { given & ~bit(written) }
}

fn Copies.follow_moving_sp(edit self, instruction: Instruction) {
  claim @lists_no_more_than(old self)
  claim never panics

  if words_freed(instruction) is some(count) and count <= @pushed {
    @pushed = u8(min(@pushed - count, max_pushed))
    return
  }

  // Any word that's no longer needed may have been freed.
  @forget_words(@reloaded)
  @doubted |= @unlisted
  @pushed = 0
}

// One of those words may still be the save, so no later copy can be taken for it.
fn Copies.forget_words(edit self, registers: Registers) {
  claim @lists_no_more_than(old self)

  @unlisted |= registers & @in_words()
  @saves.retain(save => registers & own_bit(save.kept) == 0)
}

// A callee or a store that can't be placed may change any word, unless nothing else has its value.
fn Copies.doubt_spare_words(edit self) {
  claim identical(self, Copies { ..old self, doubted: @doubted })

  var seen = @unlisted
  for kept, register in kept_registers {
    if @holders[kept] & outlasts_calls != 0 { seen |= bit(register) }
  }

  for save in @saves {
    @doubted |= seen & own_bit(save.kept)
    seen |= own_bit(save.kept)
  }
}

// The kept registers whose values are in some register.
fn Copies.in_registers(self) -> Registers {
  var found = Registers(0)
  for kept, register in kept_registers {
    if @holders[kept] != 0 { found |= bit(register) }
  }

  found
}

// The kept registers whose values are in some word.
fn Copies.in_words(self) -> Registers {
  var found = Registers(0)
  for save in @saves { found |= own_bit(save.kept) }
  found
}

// The kept registers that aren't known to have their own values.
pub fn Copies.out_of_place(self) -> Registers {
  var found = Registers(0)
  for kept, register in kept_registers { found |= ~@holders[kept] & bit(register) }
  found
}

// It's negative if the instruction lowers sp, and none if it may move sp by any amount.
fn words_freed(instruction: Instruction) -> Int? {
  match instruction {
    :add_immediate(:sp, :sp, n) => Int(n).ceil_div(4)
    :set(:sp, _) | :add_immediate(:sp, _, _) | :load(:sp, _, _) | :pop(:sp) => none
    :compute(_, :sp, _, _) | :function_address(:sp, _) => none
    :push(_) => -1
    :pop(_) => 1
    else => 0
  }
}

fn Copies.forget_scratch(edit self) {
  claim every kept in 0..kept_count {
    every register: Register {
      @holds(kept, register)
        == ((old self).holds(kept, register) and semantics.is_preserved(register))
    }
  }

  for register in machine.volatile_registers { @put(register, none) }
}

fn Copies.kept_in(self, register: Register) -> Kept? {
  claim if result is some(kept) { @holds(kept, register) }

  u8(try @holders.find_where(holders => holders & bit(register) != 0))
}

fn Copies.kept_at(self, accessed: i32?) -> Kept? {
  claim if result is some(kept) {
    accessed is some(offset) and @saves.has(Save { kept, offset })
  }

  offset = try accessed
  @saves.first_where(save => save.offset == offset)?.kept
}

// Any load that can't be placed may put a register back. But code that never returns has no need
// to, so there it's only suspected if the pointer may have come from sp.
fn Copies.load_unplaced(
  edit self,
  register: Register,
  pointer: Register,
  n: i32,
  can_return: Bool,
) {
  claim identical(self, Copies { ..old self, reloaded: @reloaded, unlisted: @unlisted })

  if pointer is :sp {
    if n < 4 * Int(@pushed) { return }
    @reloaded |= bit(register)
  }

  if can_return or @given & bit(pointer) == 0 { @unlisted |= bit(register) & @in_words() }
}

// A word that may have been changed only gives a copy if it's taken for the save, and nothing else
// has the value.
fn Copies.load(edit self, register: Register, accessed: i32?) {
  claim identical(@saves, old @saves)
  claim every kept in 0..kept_count {
    every other: Register {
      if @holds(kept, other) {
        if other == register {
          (old self).kept_at(accessed) == kept
        } else {
          (old self).holds(kept, other)
        }
      }
    }
  }

  kept = @kept_at(accessed) else return @put(register, none)
  is_highest = @highest_save(kept) == accessed
  is_last_resort = is_highest and @holders[kept] & ~bit(register) == 0
  is_copy = @doubted & own_bit(kept) == 0 or is_last_resort
  if is_highest and register == kept_registers[kept] {
    @reloaded |= bit(register)
    if not is_copy { @unlisted |= bit(register) }
  }

  @put(register, if is_copy { kept } else { none })
}

pub fn Copies.highest_save(self, kept: Kept) -> i32? {
  @saves.first_where(save => save.kept == kept)?.offset
}

fn Copies.put(edit self, register: Register, value: Kept?) {
  claim every kept in 0..kept_count {
    every other: Register {
      @holds(kept, other)
        == if other == register { value == kept } else { (old self).holds(kept, other) }
    }
  }

  for edit holders in @holders { holders &= ~bit(register) }
  if value is some(kept) { @holders[kept] |= bit(register) }
}

fn Copies.store(edit self, accessed: i32?, value: Kept?, is_push: Bool) {
  claim @holders == old @holders
  claim if (old self).is_in_order() { @is_in_order() }
  claim every save in @saves {
    if accessed == save.offset { value == save.kept } else { (old @saves).has(save) }
  }

  offset = accessed else return @store_unplaced(value, is_push)
  @saves.retain(save => save.offset != offset)

  // Words from the base up belong to the caller.
  kept = value else return
  if offset >= 0 { return }

  @pushed = 0  // For all that the code shows, this is one of those words.
  count = @saves.count(save => save.kept == kept)
  if count == 0 {
    @reloaded &= ~own_bit(kept)
    @doubted &= ~own_bit(kept)
  }

  @saves.insert(@saves.partition_point(save => save.offset > offset), Save { kept, offset })
  if count >= max_saves_each and @saves.find_last_where(save => save.kept == kept) is some(lowest) {
    _ = @saves.remove(lowest)
    @unlisted |= own_bit(kept)
  }
}

// By the calling convention, such a store doesn't land on a word that's still needed.
fn Copies.store_unplaced(edit self, value: Kept?, is_push: Bool) {
  claim @lists_no_more_than(old self)

  @forget_words(@reloaded & @in_registers())

  // It may be the save itself, unless it's pushed below one.
  if value is some(kept) and not (is_push and @highest_save(kept) is not none) {
    @unlisted |= own_bit(kept)
  }

  @doubt_spare_words()
}

// The kept registers whose words this instruction's rule can't rely on. A call's rule is also used
// while its callee runs. Anywhere else, a register is safer than such a word even if it's restored.
pub fn Copies.unreliable(self, instruction: Instruction, restored: Registers) -> Registers {
  claim result & @unlisted == result

  if @unlisted == 0 { return 0 }
  if instruction.is_call() { return @unlisted & ~restored }
  @unlisted & @doubted & (~restored | @in_registers())
}
