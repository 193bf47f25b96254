// Searches backward along the paths, to find the calls that can return and where they return from.
part of flow

// For each instruction, whether some path from it gets to one of the ends, in its own function.
pub fn Flow.leading_to(self, ends: [Position]) -> List<Bool> {
  proved require every end in ends { end < @program.code.size }

  search_back(@program, ends, (callee, _) => @reaches_return[callee])
}

// Whether a callee returns is found by the same search, so a function that only calls itself is
// found never to return.
fn find_returning(program: Program) -> List<Bool> {
  claim finds_every_return(program.code, result)

  var returns = List<Position>()
  for at, instruction in program.code {
    invariant every earlier in 0..at {
      if program.code[earlier] is :ret { returns.has(u32(earlier)) }
    }

    if instruction is :ret { returns.push(u32(at)) }
  }

  search_back(program, returns, (callee, found) => found[callee])
}

fn search_back(
  program: Program,
  ends: [Position],
  may_return: fn(Position, [Bool]) -> Bool,
) -> List<Bool> {
  proved require every end in ends { end < program.code.size }
  claim result.size == program.code.size
  claim every end in ends {
    if program.code.get(end) == :ret { result[end] }
  }

  claim every source in 0..result.size {
    if leads_to_found(program.code, result, source, may_return) { result[source] }
  }

  sources = Sources(program)

  // Something that each pending instruction leads to has been found.
  var found = List.filled(program.size(), false), pending = copy ends
  while pending.pop() is some(at) {
    invariant found.size == program.code.size, every source in pending { source < found.size }
    invariant every end in ends {
      if program.code.get(end) == :ret { found[end] or pending.has(end) }
    }

    invariant every source in 0..found.size {
      if leads_to_found(program.code, found, source, may_return) {
        found[source] or pending.has(u32(source))
      }
    }

    decreases (found.count(is_found => not is_found), pending.size)

    if found[at] { continue }

    // A call needs both its callee and what follows it, and is pending again when the other is
    // found.
    if program.code[at] is :call(callee) {
      if found.get(at + 1) != true or not may_return(callee, found) { continue }
    }

    found[at] = true
    sources.list(at, edit pending)
    if at > 0 and may_fall_through(program.code[at - 1]) { pending.push(at - 1) }
  }

  found
}

// Whether one step from the source gets to an instruction that a backward search has found.
spec fn leads_to_found(
  code: [Instruction],
  found: [Bool],
  source: Int,
  may_return: fn(Position, [Bool]) -> Bool,
) -> Bool {
  code.get(source) is some(instruction)
    and (any target in 0..found.size { found[target] and may_go_to(instruction, source, target) })
    and (if instruction is :call(callee) { callee < found.size and may_return(callee, found) })
}

// For each instruction, a linked list of those that jump to it or call it.
type Sources { first: List<u32>, links: List<Link> }
  // Each list has all of its target's links, from the latest back.
  claim every i, link in @links {
    link.source < @first.size
      and link.target < @first.size
      and @first[link.target] != end_of_links
      and i <= @first[link.target]
  }
  claim every target, first in @first {
    first == end_of_links or (first < @links.size and @links[first].target == target)
  }
  claim every j, later in @links {
    (later.next == end_of_links or (later.next < j and @links[later.next].target == later.target))
      and every i in 0..j {
        if @links[i].target == later.target { later.next != end_of_links and i <= later.next }
      }
  }

type Link { source: Position, next: u32, target: ProofOnly<Position> }

const end_of_links = u32.max_value()

spec fn Sources.has(self, source: Int, target: Int) -> Bool {
  any link in @links { link.source == source and link.target == target }
}

fn Sources.new(program: Program) -> Sources {
  claim result.first.size == program.code.size
  claim never panics
  claim every source, instruction in program.code {
    every target in 0..program.code.size {
      if leaps_to(instruction, source, target) and instruction is not :function_address(_, _) {
        result.has(source, target)
      }
    }
  }

  var sources = Sources { first: List.filled(program.size(), end_of_links), links: [] }
  spec var cases_end = 0
  for at, instruction in program.code {
    // No two switches share a case, so there are at most two links for each instruction.
    invariant sources.first.size == program.code.size
    invariant sources.links.size <= at + cases_end and cases_end <= program.code.size
    invariant every case in at..cases_end { program.code[case] is :jump(_) }

    for_each_jump(program, u32(at), target => sources.add(u32(at), target))
    if instruction is :call(callee) { sources.add(u32(at), callee) }
    spec cases_end = if instruction is :switch(_, count) { at + 1 + count } else { cases_end }
  }

  sources
}

fn Sources.add(edit self, source: Position, target: Position) {
  require @links.size < end_of_links
  proved require source < @first.size
  claim @first.size == old @first.size and @links.size == old @links.size + 1
  claim @has(source, target)
  claim every earlier: Int {
    every other: Int {
      if (old self).has(earlier, other) { @has(earlier, other) }
    }
  }

  next = replace(edit @first[target], u32(@links.size))
  @links.push(Link { source, next, target: proof_only(target) })
}

fn Sources.list(self, target: Position, edit output: List<Position>) {
  claim every source in output { source < @first.size or (old output).has(source) }
  claim every source: Position {
    if (old output).has(source) or @has(source, target) { output.has(source) }
  }

  var link = @first[target]
  while link != end_of_links {
    invariant link == end_of_links or (link < @links.size and @links[link].target == target)
    invariant every i, done in @links {
      if done.target == target and (link == end_of_links or i > link) { output.has(done.source) }
    }

    decreases if link == end_of_links { 0 } else { link + 1 }

    output.push(@links[link].source)
    link = @links[link].next
  }
}
