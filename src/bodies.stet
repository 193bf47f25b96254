// Groups the studied instructions into bodies. Two are in one body if either can be the next to run
// after the other, in the same call. So a call only ever runs code in the body that it entered,
// whatever tail jumps it takes, and can't be the caller of a frame that's in another.
import graph { UnionFind }
import ./flow { Flow }
import ./machine { Position }
import ./positions
import ./program { Program }

// A body's number is the position of its first instruction.
pub data Bodies {
  numbers: List<u32>,         // For each instruction, its body.
  addressed: List<Position>,  // The bodies in which a studied `addr` names an instruction.
}

pub spec fn Bodies.is_tidy(self, code_size: Int) -> Bool {
  @numbers.size == code_size
    and (every number in @numbers { number < code_size })
    and positions.is_ascending(@addressed)
    and every number in @addressed { number < code_size }
}

// An instruction that isn't studied has no body, and a backtrace never goes on from it. It gets the
// number of the one before it, so that it takes no room in the table.
pub fn find(program: Program, paths: Flow, is_studied: [Bool]) -> Bodies {
  proved require paths.is_for(program) and is_studied.size == program.code.size
  claim result.is_tidy(program.code.size)

  var joined = UnionFind()
  for at in 0..u32(program.size()) {
    if is_studied[at] {
      paths.for_each_next(at, next => { _ = joined.union(at, next) })
    }
  }

  var numbers = List.filled(program.size(), u32(0)), number = u32(0)
  for at in 0..program.size() {
    if is_studied[at] { number = u32(joined.find(at)) }
    numbers[at] = number
  }

  var addressed = List<Position>()
  for at, instruction in program.code {
    if is_studied[at] and instruction is :function_address(_, target) {
      addressed.push(numbers[target])
    }
  }

  addressed.sort()
  addressed.dedup()
  Bodies { numbers, addressed }
}
