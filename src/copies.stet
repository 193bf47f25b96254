// The second half of the analysis: which registers and which words of the frame still hold what the
// kept registers held on entry.
import ./flow { Facts }
import ./layout { Layout }
import ./machine { Instruction, Register }
import ./rule { Frame, Place, Rule, kept_count, kept_registers, return_address }
import ./semantics { State, Step }

// An index into kept_registers.
type Kept = u8 where it < kept_count

// A set of registers, with a bit for each.
type Registers = u16

type Save { kept: Kept, offset: i32 }

// Real code saves a register once or twice. Forgetting further copies can never make a rule wrong,
// and it keeps the work in proportion to the program's size.
const max_saves_each = 4

// How many of the words that were pushed through a moving sp are counted, for the same reason.
const max_pushed = 8

// Not every copy in the frame is a save. It may be an argument or a local, which a callee or a
// pointer is free to change. So a register that outlasts calls is trusted before any word, and the
// highest word before the others.
//
// While sp is *moving*, or at no fixed distance from the frame, the code doesn't show which words
// are freed. But a function needs a saved word until it has loaded the register back.
pub type Copies {
  holders: [Registers; kept_count],
  saves: List<Save>,  // From the highest offset down.
  doubted: Registers,  // The kept registers whose words may have been changed, as spare copies.
  reloaded: Registers,  // The kept registers that may have been loaded back since they were saved.
  pushed: u8,  // So many words from a moving sp up were pushed through it, and aren't saves.
  is_outermost: Bool,
}

spec fn Copies.is_in_order(self) -> Bool {
  every j in 0..@saves.size {
    every i in 0..j { @saves[i].offset > @saves[j].offset }
  }
}

// Whether each register and word that's listed really has what it's said to.
spec fn Copies.describes(self, state: State, entry: State) -> Bool {
  (every kept in 0..kept_count {
    every register: Register {
      if @holds(kept, register) { state.get(register) == entry.get(kept_registers[kept]) }
    }
  })
    and every save in @saves {
      state.word(entry.base_plus(save.offset)) == entry.get(kept_registers[save.kept])
    }
}

// The calling convention: no saved word is overwritten by a callee, or through an address that
// isn't at a fixed distance from the frame.
spec fn Copies.are_respected(self, instruction: Instruction, layout: Layout, run: Step) -> Bool {
  if instruction is :call(_) | :call_register(_) | :store(_, _, _) | :push(_)
      and layout.accessed is none {
    every save in @saves {
      address = run.entry.base_plus(save.offset)
      run.after.word(address) == run.before.word(address)
    }
  }
}

pub fn Copies.on_entry(is_outermost: Bool) -> Copies {
  claim every state: State { result.describes(state, state) }
  claim result.is_in_order()

  var holders = [Registers(0); kept_count]
  for kept, register in kept_registers { holders[kept] = bit(register) }
  Copies { holders, saves: [], doubted: 0, reloaded: 0, pushed: 0, is_outermost }
}

fn bit(register: Register) -> Registers { u16(1) << Int(register) }
fn own_bit(kept: Kept) -> Registers { bit(kept_registers[kept]) }

const outlasts_calls: Registers = ~u16(machine.volatile_registers.sum(bit))

pub Copies is Facts {
  spec fn implies(self, other: Copies) -> Bool {
    (every kept in 0..kept_count { other.holders[kept] & @holders[kept] == other.holders[kept] })
      and other.doubted | @doubted == other.doubted
      and (every save in other.saves { @saves.has(save) })
      and other.reloaded | @reloaded == other.reloaded
      and other.pushed <= @pushed
      and (@is_outermost or not other.is_outermost)
  }

  spec fn strength(self) -> Int {
    @holders.sum() + ~@doubted + @saves.size + ~@reloaded + @pushed + Int(@is_outermost)
  }

  fn merge(edit self, other: Copies) -> Bool {
    // Where two paths meet, a register or a word has a copy just if it has that copy on both.
    claim every kept in 0..kept_count {
      every register: Register {
        @holds(kept, register) == ((old self).holds(kept, register) and other.holds(kept, register))
      }
    }

    claim every save: Save {
      @saves.has(save) == ((old @saves).has(save) and other.saves.has(save))
    }

    // Code that's also reached from a call is never taken for the end of the chain.
    claim @is_outermost == (old @is_outermost and other.is_outermost)
    claim result == (self != old self)
    claim if (old self).is_in_order() { @is_in_order() }

    before = (@holders, @doubted, @saves.size, @reloaded, @pushed, @is_outermost)
    for kept in 0..kept_count { @holders[kept] &= other.holders[kept] }
    @doubted |= other.doubted
    @saves.retain(save => other.saves.has(save))
    @reloaded |= other.reloaded
    @pushed = min(@pushed, other.pushed)
    @is_outermost = @is_outermost and other.is_outermost
    (@holders, @doubted, @saves.size, @reloaded, @pushed, @is_outermost) != before
  }
}

spec fn Copies.holds(self, kept: Int, register: Register) -> Bool {
  0 <= kept < kept_count and (@holders[kept] >> Int(register)) & 1 == 1
}

pub fn Copies.step(edit self, instruction: Instruction, layout: Layout) {
  // If they were true before the instruction, they're true after it.
  claim every run: Step {
    if (old self).describes(run.before, run.entry)
        and semantics.runs(instruction, run.before, run.after)
        and layout.is_true(instruction, run)
        and (old self).are_respected(instruction, layout, run) {
      @describes(run.after, run.entry)
    }
  }

  // No word is remembered below sp, where it may be overwritten.
  claim if (old self).is_in_order() {
    @is_in_order() and every save in @saves {
      if layout.sp_after is some(sp) { save.offset >= sp }
    }
  }

  match instruction {
    :add_immediate(a, b, 0) => @put(a, @kept_in(b))
    :set(a, _) | :add_immediate(a, _, _) | :compute(_, a, _, _) | :function_address(a, _) =>
      @put(a, none)
    :load(a, b, n) => @load(a, layout.accessed, if b is :sp { n } else { none })
    :store(a, _, _) => @store(layout.accessed, @kept_in(a))
    :push(a) => {
      @store(layout.accessed, @kept_in(a))
      @put(:sp, none)
    }
    :pop(a) => {
      @put(:sp, none)
      @load(a, layout.accessed, 0)
    }
    :call(_) | :call_register(_) => {
      @forget_scratch()
      @doubt_spare_words()
    }
    :jump(_) | :switch(_, _) | :branch(_, _, _, _) | :ret | :halt | :trap | :illegal(_) => {}
  }

  // Whatever is below sp may be overwritten.
  if layout.sp_after is some(sp) {
    while @saves.last() is some(lowest) and lowest.offset < sp { @saves.pop() }
    @pushed = 0
  } else {
    @follow_moving_sp(instruction)
  }
}

fn Copies.follow_moving_sp(edit self, instruction: Instruction) {
  // It only forgets.
  claim every save in @saves { (old @saves).has(save) }
  claim every kept in 0..kept_count {
    every register: Register {
      if @holds(kept, register) { (old self).holds(kept, register) }
    }
  }

  claim if (old self).is_in_order() { @is_in_order() }
  claim never panics

  if words_freed(instruction) is some(count) and count <= @pushed {
    @pushed = u8(min(@pushed - count, max_pushed))
    return
  }

  // Any word that's no longer needed may have been freed.
  reloaded = @reloaded
  @saves.retain(save => reloaded & bit(kept_registers[save.kept]) == 0)
  @pushed = 0
}

// A callee or a store that can't be placed may change any word, unless nothing else has its value.
fn Copies.doubt_spare_words(edit self) {
  claim identical(self, Copies { ..old self, doubted: @doubted })

  var seen = Registers(0)
  for kept, register in kept_registers {
    if @holders[kept] & outlasts_calls != 0 { seen |= bit(register) }
  }

  for save in @saves {
    @doubted |= seen & own_bit(save.kept)
    seen |= own_bit(save.kept)
  }
}

// It's negative if the instruction lowers sp, and none if it may move sp by any amount.
fn words_freed(instruction: Instruction) -> Int? {
  match instruction {
    :add_immediate(:sp, :sp, n) => Int(n).ceil_div(4)
    :set(:sp, _) | :add_immediate(:sp, _, _) | :load(:sp, _, _) | :pop(:sp) => none
    :compute(_, :sp, _, _) | :function_address(:sp, _) => none
    :push(_) => -1
    :pop(_) => 1
    else => 0
  }
}

fn Copies.forget_scratch(edit self) {
  claim every kept in 0..kept_count {
    every register: Register {
      @holds(kept, register)
        == ((old self).holds(kept, register) and semantics.is_preserved(register))
    }
  }

  for register in machine.volatile_registers { @put(register, none) }
}

fn Copies.kept_in(self, register: Register) -> Kept? {
  claim if result is some(kept) { @holds(kept, register) }

  u8(try @holders.find_where(holders => holders & bit(register) != 0))
}

fn Copies.kept_at(self, accessed: i32?) -> Kept? {
  claim if result is some(kept) {
    accessed is some(offset) and @saves.has(Save { kept, offset })
  }

  offset = try accessed
  @saves.first_where(save => save.offset == offset)?.kept
}

// A word that may have been changed only gives a copy if it's taken for the save, and nothing else
// has the value. `from_sp` is the word's offset from sp, if it's read through sp.
fn Copies.load(edit self, register: Register, accessed: i32?, from_sp: i32?) {
  if accessed is none and from_sp is some(n) and n >= 4 * Int(@pushed) {
    @reloaded |= bit(register)
  }

  kept = @kept_at(accessed) else return @put(register, none)
  is_highest = @highest_save(kept) == accessed
  is_last_resort = is_highest and @holders[kept] & ~bit(register) == 0
  is_copy = @doubted & own_bit(kept) == 0 or is_last_resort
  if is_highest and register == kept_registers[kept] { @reloaded |= bit(register) }
  @put(register, if is_copy { kept } else { none })
}

fn Copies.highest_save(self, kept: Kept) -> i32? {
  @saves.first_where(save => save.kept == kept)?.offset
}

fn Copies.put(edit self, register: Register, value: Kept?) {
  claim every kept in 0..kept_count {
    every other: Register {
      @holds(kept, other)
        == if other == register { value == kept } else { (old self).holds(kept, other) }
    }
  }

  for edit holders in @holders { holders &= ~bit(register) }
  if value is some(kept) { @holders[kept] |= bit(register) }
}

fn Copies.store(edit self, accessed: i32?, value: Kept?) {
  claim if (old self).is_in_order() { @is_in_order() }
  claim every save in @saves {
    if accessed == save.offset { value == save.kept } else { (old @saves).has(save) }
  }

  // By the calling convention, a store through a computed address doesn't land on a saved word.
  offset = accessed else return @doubt_spare_words()
  @saves.retain(save => save.offset != offset)

  // Words from the base up belong to the caller.
  kept = value else return
  count = @saves.count(save => save.kept == kept)
  if offset < 0 and count < max_saves_each {
    if count == 0 {
      @reloaded &= ~own_bit(kept)
      @doubted &= ~own_bit(kept)
    }

    @saves.insert(@saves.partition_point(save => save.offset > offset), Save { kept, offset })
  }
}

pub fn Copies.rule(self, layout: Layout) -> Rule {
  // An instruction with no base is unknown, unless it's outermost and its paths don't disagree.
  claim if layout.anchor is :missing(reason) {
    result
      == if @is_outermost and reason is :base_lost { :outermost(none) } else { :unknown(reason) }
  }

  claim if result is :known(frame) { layout.anchor == :found(frame.base) }

  // Each place in the rule really has its register's value from the function's entry.
  claim every run: Step {
    if result is :known(frame) and @describes(run.before, run.entry) {
      every kept in 0..kept_count {
        wanted = run.entry.get(kept_registers[kept])
        match frame.places[kept] {
          :in_register(register) => run.before.get(register) == wanted
          :on_stack(offset) => run.before.word(run.entry.base_plus(offset)) == wanted
          :lost => kept != return_address
        }
      }
    }
  }

  // An instruction that has a base is only unknown if the return address has no place.
  claim if layout.anchor is :found(base) {
    if @is_outermost {
      result == :outermost(base)
    } else if @holders[return_address] == 0 and @saves.all(save => save.kept != return_address) {
      result == :unknown(:return_lost)
    } else {
      result is :known(_)
    }
  }

  base = match layout.anchor {
    :found(base) => base
    :missing(:base_lost) if @is_outermost => return :outermost(none)
    :missing(reason) => return :unknown(reason)
  }

  if @is_outermost { return :outermost(base) }

  var places = [Place.lost; kept_count]
  for kept in 0..kept_count { places[kept] = @best_place(u8(kept)) }
  if places[return_address] is :lost { return :unknown(:return_lost) }
  :known(Frame { base, places })
}

fn Copies.best_place(self, kept: Kept) -> Place {
  claim @lists(kept, result)
  claim (result is :lost) == (@holders[kept] == 0 and @saves.all(save => save.kept != kept))

  // A word comes before a scratch register, since it outlasts calls and gives the longest rows.
  if @holders[kept] & outlasts_calls == 0 and @highest_save(kept) is some(offset) {
    return :on_stack(offset)
  }

  best_register(kept, @holders[kept])
}

spec fn Copies.lists(self, kept: Int, place: Place) -> Bool {
  match place {
    :in_register(register) => @holds(kept, register)
    :on_stack(offset) => any save in @saves { save.kept == kept and save.offset == offset }
    :lost => true
  }
}

// A call's rule is also used while its callee runs, so a register that outlasts the call is best.
// Those have the highest numbers.
fn best_register(kept: Int, holders: Registers) -> Place {
  claim if holders == 0 {
    result is :lost
  } else {
    result is :in_register(register) and (holders >> Int(register)) & 1 == 1
  }

  own = kept_registers[kept]
  if kept != return_address and holders & bit(own) != 0 { return :in_register(own) }
  if holders == 0 { :lost } else { :in_register(Register.all[holders.bit_width() - 1]) }
}
