// Chooses an instruction's rule from what's known before it.
//
// Not every copy in the frame is a save. It may be an argument or a local, which a callee or a
// pointer is free to change. So a register that outlasts calls is chosen before any word, and the
// highest word before the others.
import ./copies { Copies }
import ./layout { Layout }
import ./machine { Instruction, Register }
import ./outlook { Outlook }
import ./register_sets { Kept, Registers, bit, outlasts_calls, own_bit }
import ./rule { Frame, Place, Rule, kept_count, kept_registers, return_address }
import ./semantics { Step }
import ./tracker { Tracker }

pub fn choose(facts: Tracker, instruction: Instruction, layout: Layout, ahead: Outlook) -> Rule {
  // An instruction with no base is unknown, unless it's outermost and its paths don't disagree.
  claim if layout.anchor is :missing(reason) {
    result
      == if facts.is_outermost and reason is :base_lost {
        :outermost(none)
      } else {
        :unknown(reason)
      }
  }

  claim if result is :known(frame) { layout.anchor == :found(frame.base) }

  // Each place in the rule really has its register's value from the function's entry.
  claim every run: Step {
    if result is :known(frame) and facts.copies.describes(run.before, run.entry) {
      every kept in 0..kept_count {
        wanted = run.entry.get(kept_registers[kept])
        match frame.places[kept] {
          :in_register(register) => run.before.get(register) == wanted
          :on_stack(offset) => run.before.word(run.entry.base_plus(offset)) == wanted
          :lost => kept != return_address
        }
      }
    }
  }

  // An instruction that has a base is only unknown if the return address has no place.
  claim if layout.anchor is :found(base) {
    passed_over = facts.guesses.unreliable(facts.copies, instruction, ahead.restored)
    if facts.is_outermost {
      result == :outermost(base)
    } else if has_no_place(facts.copies, return_address, passed_over) {
      result == :unknown(:return_lost)
    } else {
      result is :known(_)
    }
  }

  base = match layout.anchor {
    :found(base) => base
    :missing(:base_lost) if facts.is_outermost => return :outermost(none)
    :missing(reason) => return :unknown(reason)
  }

  if facts.is_outermost { return :outermost(base) }

  var places = [Place.lost; kept_count]
  unreliable = facts.guesses.unreliable(facts.copies, instruction, ahead.restored)
  for kept in 0..kept_count {
    places[kept] = best_place(facts.copies, u8(kept), unreliable)
  }

  if places[return_address] is :lost { return :unknown(:return_lost) }
  :known(Frame { base, places })
}

spec fn has_no_place(copies: Copies, kept: Kept, unreliable: Registers) -> Bool {
  copies.holders[kept] == 0
    and (unreliable & own_bit(kept) != 0 or copies.saves.all(save => save.kept != kept))
}

fn best_place(copies: Copies, kept: Kept, unreliable: Registers) -> Place {
  claim lists(copies, kept, result)
  claim (result is :lost) == has_no_place(copies, kept, unreliable)

  // A saved register that still has its own value is the best place for it.
  own = kept_registers[kept]
  if kept != return_address and copies.holders[kept] & bit(own) != 0 { return :in_register(own) }

  // A word comes before a scratch register, since it outlasts calls and gives the longest rows.
  wants_word = copies.holders[kept] & outlasts_calls == 0 and unreliable & own_bit(kept) == 0
  if wants_word and copies.highest_save(kept) is some(offset) { return :on_stack(offset) }

  best_register(copies.holders[kept])
}

spec fn lists(copies: Copies, kept: Int, place: Place) -> Bool {
  match place {
    :in_register(register) => copies.holds(kept, register)
    :on_stack(offset) => any save in copies.saves { save.kept == kept and save.offset == offset }
    :lost => true
  }
}

// A call's rule is also used while its callee runs, so a register that outlasts the call is best.
// Those have the highest numbers.
fn best_register(holders: Registers) -> Place {
  claim if holders == 0 {
    result is :lost
  } else {
    result is :in_register(register) and (holders >> Int(register)) & 1 == 1
  }

  if holders == 0 { :lost } else { :in_register(Register.all[holders.bit_width() - 1]) }
}
