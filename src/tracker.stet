// The second half of the analysis: follows the values that the kept registers held on entry. It
// takes the copies and the guesses about them through each instruction, and across paths that meet.
import ./copies { Copies, Save }
import ./flow { Facts }
import ./guesses { Guesses }
import ./layout { Layout }
import ./machine { Instruction, Register }
import ./outlook { Outlook }
import ./register_sets { Kept }
import ./rule { kept_count }
import ./semantics { State, Step }

pub type Tracker {
  pub readonly copies: Copies,
  pub readonly guesses: Guesses,
  pub readonly is_outermost: Bool,
}

pub fn Tracker.on_entry(is_outermost: Bool) -> Tracker {
  claim every state: State { result.copies.describes(state, state) }
  claim result.copies.is_in_order()

  Tracker { copies: Copies.on_entry(), guesses: Guesses.on_entry(), is_outermost }
}

pub Tracker is Facts {
  spec fn implies(self, other: Tracker) -> Bool {
    (every kept in 0..kept_count {
      other.copies.holders[kept] & @copies.holders[kept] == other.copies.holders[kept]
    })
      and (every save in other.copies.saves { @copies.saves.has(save) })
      and @guesses.implies(other.guesses)
      and (@is_outermost or not other.is_outermost)
  }

  spec fn strength(self) -> Int {
    @copies.holders.sum() + @copies.saves.size + @guesses.strength() + Int(@is_outermost)
  }

  fn merge(edit self, other: Tracker) -> Bool {
    // Where two paths meet, a register or a word has a copy just if it has that copy on both.
    claim every kept in 0..kept_count {
      every register: Register {
        @copies.holds(kept, register)
          == ((old @copies).holds(kept, register) and other.copies.holds(kept, register))
      }
    }

    claim every save: Save {
      @copies.saves.has(save) == ((old @copies).saves.has(save) and other.copies.saves.has(save))
    }

    // Code that's also reached from a call is never taken for the end of the chain.
    claim @is_outermost == (old @is_outermost and other.is_outermost)
    claim result == (self != old self)
    claim if (old @copies).is_in_order() { @copies.is_in_order() }

    before = (@guesses, @is_outermost)
    @guesses.merge(other.guesses, @copies, other.copies)
    @is_outermost = @is_outermost and other.is_outermost
    has_fewer_copies = @copies.merge(other.copies)
    has_fewer_copies or (@guesses, @is_outermost) != before
  }
}

pub fn Tracker.step(edit self, instruction: Instruction, layout: Layout, ahead: Outlook) {
  // If the copies were true before the instruction, they're true after it.
  claim every run: Step {
    if (old @copies).describes(run.before, run.entry)
        and semantics.runs(instruction, run.before, run.after)
        and layout.is_true(instruction, run)
        and (old @copies).are_respected(instruction, layout, run) {
      @copies.describes(run.after, run.entry)
    }
  }

  // No word is remembered below sp, where it may be overwritten.
  claim if (old @copies).is_in_order() {
    @copies.is_in_order() and every save in @copies.saves {
      if layout.sp_after is some(sp) { save.offset >= sp }
    }
  }

  @guesses.settle(edit @copies, ahead.restored)
  match instruction {
    :add_immediate(a, b, 0) => @copies.put(a, @copies.kept_in(b))
    :set(a, _) | :add_immediate(a, _, _) | :compute(_, a, _, _) | :function_address(a, _) =>
      @copies.put(a, none)
    :load(a, b, n) => {
      if layout.accessed is none {
        @guesses.note_unplaced_load(@copies, a, b, n, ahead.can_return)
      }

      @load(a, layout.accessed)
    }
    :store(a, _, _) => @store(layout.accessed, @copies.kept_in(a), is_push: false)
    :push(a) => {
      @store(layout.accessed, @copies.kept_in(a), is_push: true)
      @copies.put(:sp, none)
    }
    :pop(a) => {
      @copies.put(:sp, none)
      if layout.accessed is none {
        @guesses.note_unplaced_load(@copies, a, :sp, 0, ahead.can_return)
      }

      @load(a, layout.accessed)
    }
    :call(_) | :call_register(_) => {
      @copies.forget_scratch()
      @guesses.expose_spare_words(@copies)
    }
    :jump(_) | :switch(_, _) | :branch(_, _, _, _) | :ret | :halt | :trap | :illegal(_) => {}
  }

  @guesses.follow_arguments(instruction)
  if layout.sp_after is some(sp) {
    @copies.forget_below(sp)
    @guesses.follow_fixed_sp(instruction, sp)
  } else {
    @guesses.follow_moving_sp(edit @copies, instruction)
  }
}

fn Tracker.load(edit self, register: Register, accessed: i32?) {
  claim identical(@copies.saves, old @copies.saves)
  claim every kept in 0..kept_count {
    every other: Register {
      if @copies.holds(kept, other) {
        if other == register {
          (old @copies).kept_at(accessed) == kept
        } else {
          (old @copies).holds(kept, other)
        }
      }
    }
  }

  (some(kept), some(offset)) =
    (@copies.kept_at(accessed), accessed) else return @copies.put(register, none)
  is_copy = @guesses.note_load(@copies, register, Save { kept, offset })
  @copies.put(register, if is_copy { kept } else { none })
}

fn Tracker.store(edit self, accessed: i32?, value: Kept?, is_push: Bool) {
  claim @copies.holders == old @copies.holders
  claim if (old @copies).is_in_order() { @copies.is_in_order() }
  claim every save in @copies.saves {
    if accessed == save.offset { value == save.kept } else { (old @copies).saves.has(save) }
  }

  offset = accessed else return @guesses.note_unplaced_store(edit @copies, value, is_push)
  if @copies.store(offset, value) is some(made) and value is some(kept) {
    @guesses.note_new_copy(kept, made)
  }
}
