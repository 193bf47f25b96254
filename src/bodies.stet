// Groups the studied instructions into bodies. Two are in one body if either can be the next to run
// after the other, in the same call. So a call only ever runs code in the body that it entered,
// whatever tail jumps it takes, and can't be the caller of a frame that's in another.
import graph { UnionFind }
import ./flow { Flow }
import ./machine { Instruction, Position }
import ./positions
import ./program { Program }

// A body's number is the position of its first instruction.
pub data Bodies {
  numbers: List<u32>,         // For each instruction, its body.
  addressed: List<Position>,  // The bodies in which a studied `addr` names an instruction.
}

pub spec fn Bodies.is_tidy(self, code_size: Int) -> Bool {
  @numbers.size == code_size
    and (every number in @numbers { number < code_size })
    and positions.is_ascending(@addressed)
    and every number in @addressed { number < code_size }
}

pub fn find(program: Program, paths: Flow, is_studied: [Bool]) -> Bodies {
  proved require paths.is_for(program) and is_studied.size == program.code.size
  claim result.is_tidy(program.code.size)

  // No step from one studied instruction to another leaves a body.
  claim every source in 0..is_studied.size {
    every target in 0..is_studied.size {
      if is_studied[source] and is_studied[target] and paths.is_edge(source, target) {
        result.numbers[source] == result.numbers[target]
      }
    }
  }

  // Nothing else joins bodies: if no step changes a mark, a whole body has its first one's mark.
  claim every marks: List<Int> {
    if are_kept_by_steps(marks, paths, is_studied) {
      every at in 0..is_studied.size {
        if is_studied[at] { marks[at] == marks[result.numbers[at]] }
      }
    }
  }

  claim every body: Position {
    result.addressed.has(body) == is_named(body, program.code, is_studied, result.numbers)
  }

  numbers = number_bodies(join_steps(program, paths, is_studied), is_studied)
  addressed = find_addressed(program, is_studied, numbers)
  Bodies { numbers, addressed }
}

fn join_steps(program: Program, paths: Flow, is_studied: [Bool]) -> UnionFind {
  proved require paths.is_for(program) and is_studied.size == program.code.size
  claim joins_steps(result, paths, is_studied, is_studied.size)
  claim joins_only_steps(result, paths, is_studied)

  var joined = UnionFind()
  for at in 0..u32(program.size()) {
    invariant joins_steps(joined, paths, is_studied, at),
      joins_only_steps(joined, paths, is_studied)

    if not is_studied[at] { continue }
    paths.for_each_next(at, next => { _ = joined.union(at, next) })
  }

  joined
}

// An instruction that isn't studied has no body, and a backtrace never goes on from it. It gets the
// number of the one before it, so that it takes no room in the table.
fn number_bodies(take joined: UnionFind, is_studied: [Bool]) -> List<u32> {
  proved require is_studied.size <= machine.max_instructions
  claim result.size == is_studied.size and every at, number in result {
    number <= at and if is_studied[at] { number == (old joined).smallest_in_set(at) }
  }

  var numbers = List.filled(is_studied.size, u32(0)), number = u32(0)
  for at in 0..is_studied.size {
    invariant joined.has_same_roots(old joined) and number <= at

    if is_studied[at] { number = u32(joined.find(at)) }
    numbers[at] = number
  }

  numbers
}

fn find_addressed(program: Program, is_studied: [Bool], numbers: [u32]) -> List<Position> {
  proved require is_studied.size == program.code.size and numbers.size == program.code.size
  proved require every number in numbers { number < numbers.size }
  claim positions.is_ascending(result), every body in result { body < numbers.size }
  claim every body: Position {
    result.has(body) == is_named(body, program.code, is_studied, numbers)
  }

  var addressed = List<Position>()
  for at, instruction in program.code {
    invariant every body: Position {
      addressed.has(body) == is_named(body, program.code[..at], is_studied, numbers)
    }

    if is_studied[at] and instruction is :function_address(_, target) {
      addressed.push(numbers[target])
    }
  }

  addressed.sort()
  addressed.dedup()
  addressed
}

// Whether a studied `addr` names an instruction in the body.
spec fn is_named(body: u32, code: [Instruction], is_studied: [Bool], numbers: [u32]) -> Bool {
  any at in 0..code.size {
    is_studied.get(at) == true
      and code[at] is :function_address(_, target)
      and numbers.get(target) == body
  }
}

// Whether each step from a studied instruction goes to one that has the same mark.
spec fn are_kept_by_steps(marks: [Int], paths: Flow, is_studied: [Bool]) -> Bool {
  marks.size == is_studied.size and every source in 0..marks.size {
    every target in 0..marks.size {
      if is_studied[source] and paths.is_edge(source, target) { marks[source] == marks[target] }
    }
  }
}

// Each step from a studied instruction before `end` stays in one set.
spec fn joins_steps(joined: UnionFind, paths: Flow, is_studied: [Bool], end: Int) -> Bool {
  every source in 0..is_studied.size {
    every target in 0..is_studied.size {
      if source < end and is_studied[source] and paths.is_edge(source, target) {
        joined.smallest_in_set(source) == joined.smallest_in_set(target)
      }
    }
  }
}

spec fn joins_only_steps(joined: UnionFind, paths: Flow, is_studied: [Bool]) -> Bool {
  every marks: List<Int> {
    if are_kept_by_steps(marks, paths, is_studied) {
      every at in 0..marks.size { marks.get(joined.smallest_in_set(at)) == marks[at] }
    }
  }
}
