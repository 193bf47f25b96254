// What `solve` has to find. The edges are written out again here from MACHINE.md, and not taken
// from the code that follows them.
part of flow

// `facts` has the facts before each instruction, or none if no path leads there. They allow for the
// program's start, for each entry to a function, and for every edge.
pub spec fn Flow.is_solution<F: Facts + Copy + Owned>(
  self,
  facts: [F?],
  at_start: F,
  at_call: F,
  step: fn(Position, edit F),
) -> Bool {
  facts.size == @program.code.size
    and allows(facts[@program.entry], at_start)
    and every source in 0..facts.size {
      every target in 0..facts.size {
        if facts[source] is some(before) {
          (if @is_edge(source, target) {
            allows(facts[target], stepped(before, u32(source), step))
          }) and (if @names_function(source, target) { allows(facts[target], at_call) })
        }
      }
    }
}

pub spec fn allows<F: Facts>(facts: F?, arriving: F) -> Bool {
  facts is some(kept) and arriving.implies(kept)
}

// Whether the target can be the next instruction to run in the same function as the source.
pub spec fn Flow.is_edge(self, source: Int, target: Int) -> Bool {
  @program.code.get(source) is some(instruction)
    and may_go_to(instruction, source, target)
    and (if instruction is :call(callee) { @reaches_return.get(callee) == true })
}

// The same, if every call returns.
spec fn may_go_to(instruction: Instruction, source: Int, target: Int) -> Bool {
  match instruction {
    :jump(to) => target == to
    :branch(_, _, _, to) => target == to or target == source + 1
    :switch(_, count) => source < target <= source + count + 1
    :ret | :halt | :trap | :illegal(_) => false
    else => target == source + 1
  }
}

// Each instruction that has a path to a `ret` is found, so a callee that can return is never taken
// for one that can't.
spec fn finds_every_return(code: [Instruction], found: [Bool]) -> Bool {
  found.size == code.size and every source, instruction in code {
    (if instruction is :ret { found[source] }) and every target in 0..code.size {
      if found[target]
          and may_go_to(instruction, source, target)
          and (if instruction is :call(callee) { found.get(callee) == true }) {
        found[source]
      }
    }
  }
}

// Whether the source calls the target, or takes its address.
pub spec fn Flow.names_function(self, source: Int, target: Int) -> Bool {
  @program.code.get(source) is some(:call(callee) | :function_address(_, callee))
    and callee == target
}

// A claim can't call a function that edits, so it calls this.
pub fn stepped<F: Copy + Owned>(before: F, at: Position, step: fn(Position, edit F)) -> F {
  var after = copy before
  step(at, edit after)
  after
}

pub spec fn Flow.is_for(self, program: Program) -> Bool {
  @program.code == program.code and @program.entry == program.entry
}
