// What's true while `solve` runs. `used` has the facts that each instruction was last stepped from.
// `busy` is the instruction or the head that's being worked on, and is left out, or else it's -1.
part of flow

spec fn Flow.is_head(self, at: Int) -> Bool {
  0 <= at < @head_numbers.size and @head_numbers[at] != not_a_head
}

// Within a run, each instruction has just the facts that the one before it left.
spec fn Flow.follows_runs<F: Facts + Copy + Owned>(
  self,
  used: [F?],
  step: fn(Position, edit F),
  busy: Int,
) -> Bool {
  used.size == @program.code.size and every at in 0..used.size {
    if not @is_head(at) {
      if at > 0 and used[at - 1] is some(before) and @is_edge(at - 1, at) {
        at - 1 == busy
          or (used[at] is some(after) and identical(after, stepped(before, u32(at - 1), step)))
      } else {
        used[at] is none
      }
    }
  }
}

// What each instruction left has been passed on to the heads that it leads to.
spec fn Flow.reaches_heads<F: Facts + Copy + Owned>(
  self,
  used: [F?],
  at_heads: [F?],
  at_call: F,
  step: fn(Position, edit F),
  busy: Int,
) -> Bool {
  used.size == @program.code.size and every at in 0..used.size {
    if at != busy and used[at] is some(before) {
      @has_passed_on(at_heads, at, stepped(before, u32(at), step), at_call)
    }
  }
}

spec fn Flow.has_passed_on<F: Facts>(self, at_heads: [F?], at: Int, after: F, at_call: F) -> Bool {
  every target in 0..@program.code.size {
    (if @is_edge(at, target) and (target != at + 1 or @is_head(target)) {
      @is_covered(at_heads, target, after)
    }) and (if @names_function(at, target) { @is_covered(at_heads, target, at_call) })
  }
}

spec fn Flow.is_covered<F: Facts>(self, at_heads: [F?], at: Int, arriving: F) -> Bool {
  @is_head(at)
    and @head_numbers[at] < at_heads.size
    and allows(at_heads[@head_numbers[at]], arriving)
}

// A head that isn't queued has been stepped from the facts that it has now.
spec fn Flow.is_current<F>(self, used: [F?], work: Worklist<F>, busy: Int) -> Bool {
  used.size == @program.code.size
    and work.facts.size == @heads.size
    and work.is_queued.size == @heads.size
    and every head in 0..@heads.size {
      head == busy or work.is_queued[head] or identical(work.facts[head], used[@heads[head]])
    }
}

spec fn Worklist.is_sound(self) -> Bool {
  @is_queued.size == @facts.size
    and (every head in @queue.items() { head < @facts.size and @facts[head] is not none })
    and every head in 0..@is_queued.size {
      if @is_queued[head] { @queue.items().has(u32(head)) }
    }
}

// Each head still allows all that it did, and is queued if it was or if its facts have changed.
spec fn Worklist.grew_from<F: Facts>(self, earlier: Worklist<F>) -> Bool {
  @is_sound()
    and (identical(self, earlier) or @is_nearer_end(earlier))
    and @facts.size == earlier.facts.size
    and earlier.is_queued.size == @facts.size
    and every head in 0..@facts.size {
      (@is_queued[head]
          or (not earlier.is_queued[head] and identical(@facts[head], earlier.facts[head])))
        and every arriving: F {
          if allows(earlier.facts[head], arriving) { allows(@facts[head], arriving) }
        }
    }
}

spec fn Worklist.is_nearer_end<F: Facts>(self, earlier: Worklist<F>) -> Bool {
  @unreached() < earlier.unreached()
    or (@unreached() == earlier.unreached() and @strength() < earlier.strength())
}

spec fn Worklist.unreached(self) -> Int { @facts.count(facts => facts is none) }

spec fn Worklist.strength<F: Facts>(self) -> Int {
  claim result >= 0

  @facts.sum(facts => if facts is some(known) { known.strength() } else { 0 })
}

// Whether the instruction names the target, or has it as a case.
spec fn leaps_to(instruction: Instruction, source: Int, target: Int) -> Bool {
  instruction.target() == target
    or (instruction is :switch(_, count) and source < target <= source + count + 1)
}
