// Follows every path through a program, carrying some facts along, and merges the facts wherever
// paths meet. It needs no function boundaries: a call starts afresh at its target, and a tail call
// is a jump like any other.
import ./machine { Instruction, Position }
import ./program { Program }

pub trait Facts {
  // Whether all that the other facts say is said by these too.
  spec implies(self, other: Self) -> Bool

  // Keeps only what's true on the other path too, and returns whether that changed anything. Facts
  // may only get weaker, and only so many times, or `solve` wouldn't end.
  merge(edit self, other: Self) -> Bool
    claim (old self).implies(self) and other.implies(self)
    claim result or identical(self, old self)
    claim every earlier: Self {
      if earlier.implies(old self) { earlier.implies(self) }
    }
}

// A head is an instruction that can be reached other than from the one before it. Facts are only
// stored for heads, and the run of instructions up to the next head is worked out from those.
pub type Flow {
  program: read Program,
  reaches_return: List<Bool>,
  heads: List<Position>,
  head_numbers: List<u32>,  // For each instruction, its index in `heads`, or `not_a_head`.
}

const not_a_head = u32.max_value()

pub fn Flow.new(program: Program) -> Flow {
  var is_head = List.filled(program.size(), false)
  is_head[program.entry] = true
  for at, instruction in program.code {
    if instruction.target() is some(target) { is_head[target] = true }
    for_each_jump(program, u32(at), target => { is_head[target] = true })
  }

  var heads = List<Position>(), head_numbers = List.filled(program.size(), not_a_head)
  for at in 0..program.size() {
    if is_head[at] {
      head_numbers[at] = u32(heads.size)
      heads.push(u32(at))
    }
  }

  Flow { program, reaches_return: find_returning(program), heads, head_numbers }
}

// Calls `visit` once for each instruction that can run, in order, with the facts that hold before
// it on every path. `step` changes the facts before an instruction into those after it.
pub fn Flow.solve<F: Facts + Copy + Owned>(
  self,
  at_start: F,
  at_call: F,
  step: fn(Position, edit F),
  visit: fn(Position, F),
) {
  var work = Worklist<F>.new(@heads.size)
  work.reach(@head_numbers[@program.entry], at_start)
  while work.next() is some(head) {
    var facts = copy (work.facts[head] else panic("a head is only queued once it has facts"))
    next_head = @for_each_in_run(@heads[head], at => {
      step(at, edit facts)
      for_each_jump(@program, at, target => work.reach(@head_numbers[target], facts))
      if @program.code[at] is :call(callee) | :function_address(_, callee) {
        work.reach(@head_numbers[callee], at_call)
      }
    })

    if next_head is some(number) { work.reach(number, facts) }
  }

  for head, edit settled in work.facts {
    if edit settled is some(facts) {
      _ = @for_each_in_run(@heads[head], at => {
        visit(at, facts)
        step(at, edit facts)
      })
    }
  }
}

// Returns the number of the head that the run falls into, if it does.
inline fn Flow.for_each_in_run(self, start: Position, visit: fn(Position)) -> u32? {
  var at = start
  loop {
    visit(at)
    instruction = @program.code[at]
    if not may_fall_through(instruction) or at + 1 == @program.size() { return none }

    // What follows a call that never returns is often the next function, which has another frame.
    if instruction is :call(callee) and not @reaches_return[callee] { return none }

    at += 1
    if @head_numbers[at] != not_a_head { return @head_numbers[at] }
  }
}

// The facts at each head, and the heads whose facts have changed. Taking the earliest first usually
// brings all the paths to a head before any leaves it.
type Worklist<F> { facts: List<F?>, queue: Heap<u32>, is_queued: List<Bool> }

fn Worklist.new<F: Copy + Owned>(size: Size) -> Worklist<F> {
  Worklist { facts: List.filled(size, none), queue: Heap(), is_queued: List.filled(size, false) }
}

fn Worklist.reach<F: Facts + Copy + Owned>(edit self, head: u32, arriving: F) {
  if edit @facts[head] is some(known) {
    if not known.merge(arriving) { return }
  } else {
    @facts[head] = arriving
  }

  if not replace(edit @is_queued[head], true) { @queue.push(head, (a, b) => a < b) }
}

fn Worklist.next(edit self) -> u32? {
  head = try @queue.pop((a, b) => a < b)
  @is_queued[head] = false
  head
}

fn may_fall_through(instruction: Instruction) -> Bool {
  instruction is not :jump(_) | :switch(_, _) | :ret | :halt | :trap | :illegal(_)
}

inline fn for_each_jump(program: Program, at: Position, visit: fn(Position)) {
  match program.code[at] {
    :jump(target) | :branch(_, _, _, target) => visit(target)
    :switch(_, count) => for target in at + 1..min(at + count + 2, u32(program.size())) {
      visit(target)
    }
    else => {}
  }
}

// For each instruction, whether some path from it gets to one of the ends, in its own function.
pub fn Flow.leading_to(self, ends: [Position]) -> List<Bool> {
  search_back(@program, ends, (callee, _) => @reaches_return[callee])
}

// Whether a callee returns is found by the same search, so a function that only calls itself is
// found never to return.
fn find_returning(program: Program) -> List<Bool> {
  var returns = List<Position>()
  for at, instruction in program.code {
    if instruction is :ret { returns.push(u32(at)) }
  }

  search_back(program, returns, (callee, found) => found[callee])
}

fn search_back(
  program: Program,
  ends: [Position],
  may_return: fn(Position, [Bool]) -> Bool,
) -> List<Bool> {
  var sources = Sources(program.size())
  for at, instruction in program.code {
    for_each_jump(program, u32(at), target => sources.add(u32(at), target))
    if instruction is :call(callee) { sources.add(u32(at), callee) }
  }

  // Something that each pending instruction leads to has been found.
  var found = List.filled(program.size(), false), pending = copy ends
  while pending.pop() is some(at) {
    if found[at] { continue }

    // A call needs both its callee and what follows it, and is pending again when the other is
    // found.
    if program.code[at] is :call(callee) {
      if found.get(at + 1) != true or not may_return(callee, found) { continue }
    }

    found[at] = true
    sources.for_each(at, source => pending.push(source))
    if at > 0 and may_fall_through(program.code[at - 1]) { pending.push(at - 1) }
  }

  found
}

// For each instruction, a linked list of those that jump to it or call it.
type Sources { first: List<u32>, links: List<Link> }
type Link { source: Position, next: u32 }

const end_of_links = u32.max_value()

fn Sources.new(size: Size) -> Sources {
  Sources { first: List.filled(size, end_of_links), links: [] }
}

fn Sources.add(edit self, source: Position, target: Position) {
  next = replace(edit @first[target], u32(@links.size))
  @links.push(Link { source, next })
}

fn Sources.for_each(self, target: Position, visit: fn(Position)) {
  var link = @first[target]
  while link != end_of_links {
    visit(@links[link].source)
    link = @links[link].next
  }
}
