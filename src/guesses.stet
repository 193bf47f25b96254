// Guesses which of a value's copies in the frame is still its *save*, the word that the function
// will restore the register from. Any other may be an argument or a local, which a callee or a
// pointer is free to change. A guess can drop a copy or pass over it, but never add one.
//
// README.md's rule for that is `discounted`. It goes by the fields below, and by which registers
// are
// *restored*, which outlook.stet explains.
//
// A load or a store is *unplaced* if its address is at no fixed distance from the frame. While
// that's true of sp, it's *moving*, and the code doesn't show which words are freed.
import ./copies { Copies, NewCopy, Save }
import ./machine { Instruction, Register }
import ./register_sets { Kept, Registers, all_registers, bit, outlasts_calls, own_bit }
import ./rule { kept_registers }

// Where paths meet, the first three fields have each register that they have on either path.
pub type Guesses {
  // The kept registers whose words may have been changed.
  // - Set by a call or an unplaced store, if a word isn't the only copy (`expose_spare_words`).
  // - Set for an unlisted register, if a moving sp may have freed its words (`follow_moving_sp`).
  // - Cleared when the register is saved afresh (`note_new_copy`).
  maybe_changed: Registers,

  // The kept registers whose save may not be the highest word that `Copies` lists, since it may be
  // somewhere else, or the function may have finished with it.
  // - Set where paths keep the value in different places (`merge`).
  // - Set by a store of the value that's unplaced (`note_unplaced_store`), or that makes one copy
  //   too many (`note_new_copy`).
  // - Set by a load into the register that's unplaced (`note_unplaced_load`), or that's from a
  //   highest word which isn't believed (`note_load`).
  // - Set when its words are dropped for being reloaded (`drop_reloaded_words`).
  // - Cleared when only its highest word can be what it's restored from (`settle`), and when the
  //   whole frame is freed (`follow_fixed_sp`).
  pub readonly unlisted: Registers,

  // The kept registers that may have been loaded back, so that their words are free for reuse.
  // - Set by a load into the register from its highest word (`note_load`), or through a moving sp
  //   (`note_unplaced_load`).
  // - Cleared when the register is saved afresh (`note_new_copy`).
  reloaded: Registers,

  // So many words from a moving sp up were pushed through it, and aren't saves.
  pushed: u8,

  // The registers that were worked out from just arguments and constants.
  from_arguments: Registers,
}

// Only so many pushed words are counted, to keep the work in proportion to the program's size.
const max_pushed = 8

pub fn Guesses.on_entry() -> Guesses {
  Guesses { maybe_changed: 0, unlisted: 0, reloaded: 0, pushed: 0, from_arguments: ~outlasts_calls }
}

// README.md's rule: once a word may have been changed, it only counts if it's plainly still the
// save. This returns the registers whose words don't count.
fn Guesses.discounted(self, maybe_changed: Registers, restored: Registers) -> Registers {
  plainly_saved = ~@unlisted | restored
  maybe_changed & ~plainly_saved
}

// Applies that rule to the copies, before each instruction.
pub fn Guesses.settle(edit self, edit copies: Copies, restored: Registers) {
  claim copies.lists_no_more_than(old copies)

  if @unlisted == 0 { return }
  copies.forget_words(@discounted(@maybe_changed, restored))

  // If the register is restored, its highest word is taken for the save. That's settled once no
  // register has the value, since it can then only be restored from there.
  presumed = @unlisted & restored
  copies.forget_lower_words(presumed)
  settled = presumed & ~copies.in_registers()
  @unlisted &= ~settled
}

// The kept registers whose words this instruction's rule can't rely on. It's the same rule again,
// but the answer isn't stored, and no copy is dropped.
pub fn Guesses.unreliable(
  self,
  copies: Copies,
  instruction: Instruction,
  restored: Registers,
) -> Registers {
  claim result & @unlisted == result

  if @unlisted == 0 { return 0 }

  // A call's rule is also used while its callee runs, and that may change any word.
  if instruction.is_call() { return @discounted(all_registers, restored) }

  // Anywhere else, being restored only vouches for a word if no register has the value, since a
  // register is safer.
  only_in_words = ~copies.in_registers()
  @discounted(@maybe_changed, restored & only_in_words)
}

// Whether these guesses are at least as hopeful as the others.
pub spec fn Guesses.implies(self, other: Guesses) -> Bool {
  other.maybe_changed | @maybe_changed == other.maybe_changed
    and other.unlisted | @unlisted == other.unlisted
    and other.reloaded | @reloaded == other.reloaded
    and other.pushed <= @pushed
    and other.from_arguments & @from_arguments == other.from_arguments
}

pub spec fn Guesses.strength(self) -> Int {
  Int(~@maybe_changed) + ~@unlisted + ~@reloaded + @pushed + @from_arguments
}

// The copies are each path's own, from before they're merged.
pub fn Guesses.merge(edit self, other: Guesses, copies: Copies, other_copies: Copies) {
  @maybe_changed |= other.maybe_changed
  @reloaded |= other.reloaded
  @unlisted |= other.unlisted | kept_differently(copies, other_copies, @reloaded)
  @pushed = min(@pushed, other.pushed)
  @from_arguments &= other.from_arguments
}

// The kept registers that two paths don't rely on the same place for. One path may just have left a
// register alone, but if it has loaded it back, it's done with the word.
fn kept_differently(one: Copies, other: Copies, reloaded: Registers) -> Registers {
  if one.holders == other.holders and one.saves == other.saves { return 0 }

  var different = Registers(0)
  for kept, register in kept_registers {
    own = bit(register)
    keepers = (outlasts_calls & ~own) | (reloaded & own)
    if (one.holders[kept] ^ other.holders[kept]) & keepers != 0
        or one.highest_save(u8(kept)) != other.highest_save(u8(kept)) {
      different |= own
    }
  }

  different
}

// Notes a load from a listed word, and returns whether it gives a copy. A word that may have been
// changed only does if it's taken for the save, and nothing else has the value.
pub fn Guesses.note_load(edit self, copies: Copies, register: Register, save: Save) -> Bool {
  is_highest = copies.highest_save(save.kept) == save.offset
  is_last_resort = is_highest and copies.holders[save.kept] & ~bit(register) == 0
  is_copy = @maybe_changed & own_bit(save.kept) == 0 or is_last_resort
  if is_highest and register == kept_registers[save.kept] {
    @reloaded |= bit(register)
    if not is_copy { @unlisted |= bit(register) }
  }

  is_copy
}

// Any unplaced load may put a register back. But code that never returns has no need to, so there
// it's only suspected if the pointer may have come from sp.
pub fn Guesses.note_unplaced_load(
  edit self,
  copies: Copies,
  register: Register,
  pointer: Register,
  n: i32,
  can_return: Bool,
) {
  claim identical(self, Guesses { ..old self, reloaded: @reloaded, unlisted: @unlisted })

  if pointer is :sp {
    if n < 4 * Int(@pushed) { return }
    @reloaded |= bit(register)
  }

  if can_return or @from_arguments & bit(pointer) == 0 {
    @unlisted |= bit(register) & copies.in_words()
  }
}

pub fn Guesses.note_new_copy(edit self, kept: Kept, made: NewCopy) {
  @pushed = 0  // For all that the code shows, this is one of those words.
  match made {
    :first => {
      @reloaded &= ~own_bit(kept)
      @maybe_changed &= ~own_bit(kept)
    }
    :further => {}
    :one_too_many => @unlisted |= own_bit(kept)
  }
}

// By the calling convention, such a store doesn't land on a word that's still needed.
pub fn Guesses.note_unplaced_store(edit self, edit copies: Copies, value: Kept?, is_push: Bool) {
  claim copies.lists_no_more_than(old copies)

  @drop_reloaded_words(edit copies, among: copies.in_registers())

  // It may be the save itself, unless it's pushed below one.
  if value is some(kept) and not (is_push and copies.highest_save(kept) is not none) {
    @unlisted |= own_bit(kept)
  }

  @expose_spare_words(copies)
}

// A callee or an unplaced store may change any word, unless nothing else has its value.
pub fn Guesses.expose_spare_words(edit self, copies: Copies) {
  claim identical(self, Guesses { ..old self, maybe_changed: @maybe_changed })

  var seen = @unlisted
  for kept, register in kept_registers {
    if copies.holders[kept] & outlasts_calls != 0 { seen |= bit(register) }
  }

  for save in copies.saves {
    @maybe_changed |= seen & own_bit(save.kept)
    seen |= own_bit(save.kept)
  }
}

// One of those words may still be the save, so no later copy can be taken for it.
fn Guesses.drop_reloaded_words(edit self, edit copies: Copies, among: Registers) {
  claim copies.lists_no_more_than(old copies)

  dropped = @reloaded & among
  @unlisted |= dropped & copies.in_words()
  copies.forget_words(dropped)
}

// `sp` is where the instruction leaves it, from the frame's base.
pub fn Guesses.follow_fixed_sp(edit self, instruction: Instruction, sp: i32) {
  @pushed = 0

  // Once the whole frame is freed, nothing is left in it for a tail jump's target to miss.
  if sp >= 0 and words_freed(instruction) != 0 { @unlisted = 0 }
}

pub fn Guesses.follow_moving_sp(edit self, edit copies: Copies, instruction: Instruction) {
  claim copies.lists_no_more_than(old copies)
  claim never panics

  if words_freed(instruction) is some(count) and count <= @pushed {
    @pushed = u8(min(@pushed - count, max_pushed))
    return
  }

  // Any word that's no longer needed may have been freed.
  @drop_reloaded_words(edit copies, among: all_registers)
  @maybe_changed |= @unlisted
  @pushed = 0
}

// It's negative if the instruction lowers sp, and none if it may move sp by any amount.
fn words_freed(instruction: Instruction) -> Int? {
  match instruction {
    :add_immediate(:sp, :sp, n) => Int(n).ceil_div(4)
    :set(:sp, _) | :add_immediate(:sp, _, _) | :load(:sp, _, _) | :pop(:sp) => none
    :compute(_, :sp, _, _) | :function_address(:sp, _) => none
    :push(_) => -1
    :pop(_) => 1
    else => 0
  }
}

pub fn Guesses.follow_arguments(edit self, instruction: Instruction) {
  @from_arguments = from_arguments_after(instruction, @from_arguments)
}

fn from_arguments_after(instruction: Instruction, before: Registers) -> Registers {
  (written, sources) = match instruction {
    :set(a, _) | :function_address(a, _) => (a, Registers(0))
    :add_immediate(a, b, _) | :load(a, b, _) => (a, bit(b))
    :compute(_, a, b, c) => (a, bit(b) | bit(c))
    :pop(a) => (a, bit(:sp))
    :call(_) | :call_register(_) => return before & outlasts_calls
    else => return before
  }

  is_from_arguments = sources & ~before == 0 and written is not :sp
  if is_from_arguments { before | bit(written) } else { before & ~bit(written) }
}
