// Follows every path through a program, carrying some facts along, and merges the facts wherever
// paths meet. It needs no function boundaries: a call starts afresh at its target, and a tail call
// is a jump like any other.
part flow_search, flow_spec, flow_proof

import ./machine { Instruction, Position }
import ./program { Program }

pub trait Facts {
  // Whether all that the other facts say is said by these too.
  spec implies(self, other: Self) -> Bool
    claim if identical(self, other) { result }

  // At least the number of times that they can still get weaker, which is why `solve` ends.
  spec strength(self) -> Int
    claim result >= 0

  // Keeps only what's true on the other path too, and returns whether that changed anything.
  merge(edit self, other: Self) -> Bool
    claim (old self).implies(self) and other.implies(self)
    claim if result { @strength() < (old self).strength() } else { identical(self, old self) }
    claim every earlier: Self {
      if earlier.implies(old self) { earlier.implies(self) }
    }
}

// A head is an instruction that can be reached other than from the one before it. Facts are only
// stored for heads, and the run of instructions up to the next head is worked out from those.
pub type Flow {
  program: read Program,
  reaches_return: List<Bool>,
  heads: List<Position>,
  head_numbers: List<u32>,  // For each instruction, its index in `heads`, or `not_a_head`.
}
  claim @head_numbers.size == @program.code.size and @reaches_return.size == @program.code.size
  claim finds_every_return(@program.code, @reaches_return)
  claim @head_numbers[@program.entry] != not_a_head
  claim @heads.size <= @program.code.size
  claim every number, at in @heads { at < @head_numbers.size and @head_numbers[at] == number }
  claim every at, number in @head_numbers {
    number == not_a_head or (number < @heads.size and @heads[number] == at)
  }
  claim every target in 0..@head_numbers.size {
    every source in 0..@head_numbers.size {
      if leaps_to(@program.code[source], source, target) { @head_numbers[target] != not_a_head }
    }
  }

const not_a_head = u32.max_value()

pub fn Flow.new(program: Program) -> Flow {
  var is_head = List.filled(program.size(), false)
  is_head[program.entry] = true
  for at, instruction in program.code {
    invariant is_head.size == program.code.size and is_head[program.entry]
    invariant every target in 0..is_head.size {
      every source in 0..at {
        if leaps_to(program.code[source], source, target) { is_head[target] }
      }
    }

    if instruction.target() is some(target) { is_head[target] = true }
    for_each_jump(program, u32(at), target => { is_head[target] = true })
  }

  var heads = List<Position>(), head_numbers = List.filled(program.size(), not_a_head)
  for at in 0..program.size() {
    invariant every earlier in 0..at {
      if is_head[earlier] { head_numbers[earlier] != not_a_head }
    }

    if is_head[at] {
      head_numbers[at] = u32(heads.size)
      heads.push(u32(at))
    }
  }

  Flow { program, reaches_return: find_returning(program), heads, head_numbers }
}

// Calls `visit` once for each instruction that can run, in order, with the facts that hold before
// it on every path. `step` changes the facts before an instruction into those after it.
//
// For proofs, it returns the facts that each instruction was visited with, if it was.
pub fn Flow.solve<F: Facts + Copy + Owned>(
  self,
  at_start: F,
  at_call: F,
  step: fn(Position, edit F),
  visit: fn(Int, F),
) -> ProofOnly<List<F?>> {
  claim @is_solution(result, at_start, at_call, step)

  var work = Worklist<F>.new(@heads.size)
  var used: ProofOnly<List<F?>> = proof_only(range_list(0, @program.code.size).map(_ => none))
  work.reach(@head_numbers[@program.entry], at_start)
  while work.next() is some(head) {
    invariant work.facts.size == @heads.size and work.is_sound()
    invariant @is_covered(work.facts, @program.entry, at_start)
    invariant @follows_runs(used, step, -1), @reaches_heads(used, work.facts, at_call, step, -1)
    invariant @is_current(used, work, -1)
    decreases (work.unreached(), work.strength(), work.queue.size)

    @follow_run(head, edit work, edit used, at_call, step)
  }

  prove every head in 0..@heads.size { not work.is_queued[head] }
  prove every head in 0..@heads.size { identical(work.facts[head], used[@heads[head]]) }
  @replay(take work.facts, used, step, visit)
}

// Takes a head's facts through its run, and passes them on to each head that the run leads to.
fn Flow.follow_run<F: Facts + Copy + Owned>(
  self,
  head: u32,
  edit work: Worklist<F>,
  edit used: ProofOnly<List<F?>>,
  at_call: F,
  step: fn(Position, edit F),
) {
  proved require work.facts.size == @heads.size and work.is_sound()
  proved require @follows_runs(used, step, -1), @reaches_heads(used, work.facts, at_call, step, -1)
  proved require @is_current(used, work, head), head < @heads.size and work.facts[head] is not none
  claim work.grew_from(old work)
  claim @follows_runs(used, step, -1), @reaches_heads(used, work.facts, at_call, step, -1)
  claim @is_current(used, work, -1)

  var facts = copy (work.facts[head] else panic("a head is only queued once it has facts"))
  var at = @heads[head]
  used = proof_only(used.with_item_at(at, facts))
  loop {
    invariant work.grew_from(old work)
    invariant @follows_runs(used, step, at), @reaches_heads(used, work.facts, at_call, step, at)
    invariant @is_current(used, work, -1)
    invariant at < used.size and identical(used[at], facts)

    decreases @program.code.size - at

    spec before = facts
    step(at, edit facts)
    prove identical(facts, stepped(before, at, step))
    @pass_on(at, facts, at_call, edit work)
    if not @continues_run(at) { return }

    at += 1
    used = proof_only(used.with_item_at(at, facts))
  }
}

// Passes the facts after an instruction on to each head that it leads to.
inline fn Flow.pass_on<F: Facts + Copy + Owned>(
  self,
  at: Position,
  after: F,
  at_call: F,
  edit work: Worklist<F>,
) {
  proved require work.facts.size == @heads.size and work.is_sound()
  proved require at < @program.code.size
  claim work.grew_from(old work)
  claim @has_passed_on(work.facts, at, after, at_call)

  for_each_jump(@program, at, target => work.reach(@head_numbers[target], after))
  if @program.code[at] is :call(callee) | :function_address(_, callee) {
    work.reach(@head_numbers[callee], at_call)
  }

  if @falls_through(at) and @head_numbers[at + 1] != not_a_head {
    work.reach(@head_numbers[at + 1], after)
  }
}

// Works out each instruction's facts again, from those that its head was left with.
fn Flow.replay<F: Facts + Copy + Owned>(
  self,
  take settled: List<F?>,
  used: ProofOnly<List<F?>>,
  step: fn(Position, edit F),
  visit: fn(Int, F),
) -> ProofOnly<List<F?>> {
  proved require settled.size == @heads.size and @follows_runs(used, step, -1)
  proved require every head in 0..@heads.size { identical(settled[head], used[@heads[head]]) }
  claim identical(result, used)

  var current: F? = none, visited: ProofOnly<List<F?>> = proof_only(used.map(_ => none))
  for at in 0..u32(@program.size()) {
    invariant visited.size == used.size and every other in 0..used.size {
      if other < at { identical(visited[other], used[other]) } else { visited[other] is none }
    }

    invariant settled.size == @heads.size
    invariant every head in 0..@heads.size {
      if @heads[head] >= at { identical(settled[head], used[@heads[head]]) }
    }

    invariant if at < used.size and not @is_head(at) { identical(current, used[at]) }

    if @head_numbers[at] != not_a_head { current = settled[@head_numbers[at]].take() }
    if edit current is some(facts) {
      visit_and_note(at, facts, visit, edit visited)
      step(at, edit facts)
      if not @falls_through(at) { current = none }
    }
  }

  visited
}

inline fn visit_and_note<F: Copy + Owned>(
  at: Position,
  facts: F,
  visit: fn(Int, F),
  edit visited: ProofOnly<List<F?>>,
) {
  proved require at < visited.size and visited[at] is none

  visit(at, facts)
  visited = proof_only(visited.with_item_at(at, facts))
}

// Whether some path from the instruction returns from its function.
pub fn Flow.can_return(self, at: Position) -> Bool { @reaches_return[at] }

// Calls `visit` with each instruction that can be the next to run in the same function.
pub inline fn Flow.for_each_next(self, at: Position, visit: fn(Position)) {
  for_each_jump(@program, at, visit)
  if @falls_through(at) { visit(at + 1) }
}

fn Flow.continues_run(self, at: Position) -> Bool {
  @falls_through(at) and @head_numbers[at + 1] == not_a_head
}

fn Flow.falls_through(self, at: Position) -> Bool {
  instruction = @program.code[at]
  if not may_fall_through(instruction) or at + 1 == @program.size() { return false }

  // What follows a call that never returns is often the next function, which has another frame.
  not (instruction is :call(callee) and not @reaches_return[callee])
}

// The facts at each head, and the heads whose facts have changed. Taking the earliest first usually
// brings all the paths to a head before any leaves it.
type Worklist<F> { facts: List<F?>, queue: Heap<u32>, is_queued: List<Bool> }

fn Worklist.new<F: Copy + Owned>(size: Size) -> Worklist<F> {
  Worklist { facts: List.filled(size, none), queue: Heap(), is_queued: List.filled(size, false) }
}

fn Worklist.reach<F: Facts + Copy + Owned>(edit self, head: u32, arriving: F) {
  proved require @is_sound() and head < @facts.size
  claim @grew_from(old self)
  claim head < @facts.size and @facts[head] is some(kept) and arriving.implies(kept)

  if edit @facts[head] is some(known) {
    if not known.merge(arriving) { return }
  } else {
    @facts[head] = arriving
  }

  if not replace(edit @is_queued[head], true) { @queue.push(head, (a, b) => a < b) }
}

fn Worklist.next(edit self) -> u32? {
  proved require @is_sound()
  claim @is_sound() and identical(@facts, old @facts)
  claim if result is some(head) {
    head < @facts.size and @facts[head] is not none and @queue.size < old @queue.size
  }

  claim every head in 0..@is_queued.size {
    @is_queued[head] == (old @is_queued[head] and result != head)
  }

  claim if result is none {
    every is_queued in @is_queued { not is_queued }
  }

  head = try @queue.pop((a, b) => a < b)
  @is_queued[head] = false
  head
}

fn may_fall_through(instruction: Instruction) -> Bool {
  instruction is not :jump(_) | :switch(_, _) | :ret | :halt | :trap | :illegal(_)
}

inline fn for_each_jump(program: Program, at: Position, visit: fn(Position)) {
  match program.code[at] {
    :jump(target) | :branch(_, _, _, target) => visit(target)
    :switch(_, count) => for target in at + 1..min(at + count + 2, u32(program.size())) {
      visit(target)
    }
    else => {}
  }
}
