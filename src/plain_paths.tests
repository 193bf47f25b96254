// Small programs with any loops and recursion, and a slow, plain search of their paths.
import ./machine { Instruction }

pub type Spot = u32 where it < 8

pub type Line =
  | other
  | ret
  | trap
  | jump(Spot)
  | branch(Spot)
  | switch(Spot)
  | call(Spot)
  | saving_call(Spot)  // It keeps lr, so that the frame is known there and afterward.
  | saving_callr
  | addr(Spot)

pub fn source_of(lines: [Line; 8]) -> Text {
  List.filled_by(lines.size, at => ".at{at}: {line_text(lines[at])}").join(" / ")
}

fn line_text(line: Line) -> Text {
  match line {
    :other => "push r0"
    :ret => "ret"
    :trap => "trap"
    :jump(to) => "jump .at{to}"
    :branch(to) => "beq r0, r1, .at{to}"
    :switch(to) => "switch r0, 1 / jump .at{to}"
    :call(to) => "call .at{to}"
    :saving_call(to) => "push lr / call .at{to} / pop lr"
    :saving_callr => "push lr / callr r0 / pop lr"
    :addr(to) => "addr r0, .at{to}"
  }
}

fn plain_next(code: [Instruction], at: Int, can_return: [Bool]) -> List<Int> {
  next: List<Int> = match code[at] {
    :ret | :trap => []
    :jump(to) => [to]
    :branch(_, _, _, to) => [to, at + 1]
    :switch(_, _) => [at + 1, at + 2]
    :call(callee) if not can_return[callee] => []
    else => [at + 1]
  }

  next.filter(to => to < code.size)
}

// For each instruction, those that can run next in the same call.
pub fn plain_edges(code: [Instruction]) -> List<List<Int>> {
  var can_return = code.map(instruction => instruction is :ret)
  for _ in code {
    for at in 0..code.size {
      if plain_next(code, at, can_return).any(to => can_return[to]) { can_return[at] = true }
    }
  }

  List.filled_by(code.size, at => plain_next(code, at, can_return))
}

// The fewest instructions that can have run since the function was entered, or none if no path
// leads there. It keeps going over all the code, often enough for the longest path.
pub fn plain_distances(code: [Instruction]) -> List<Int?> {
  edges = plain_edges(code)
  var fewest: List<Int?> = List.filled(code.size, none)
  fewest[0] = 0
  for _ in 0..2 * code.size {
    for at, instruction in code {
      steps = fewest[at] else continue
      if instruction is :call(callee) | :function_address(_, callee) { fewest[callee] = 0 }
      for to in edges[at] { fewest[to] = min(fewest[to] else steps + 1, steps + 1) }
    }
  }

  fewest
}

// For each instruction, the first one in its body, or none if it isn't studied.
pub fn plain_bodies(code: [Instruction]) -> List<Int?> {
  edges = plain_edges(code)
  distances = plain_distances(code)
  var firsts = List.filled_by(code.size, at => distances[at].map(_ => at))
  for _ in code {
    for at in 0..code.size {
      for to in edges[at] {
        (some(one), some(other)) = (firsts[at], firsts[to]) else continue
        firsts[at] = min(one, other)
        firsts[to] = min(one, other)
      }
    }
  }

  firsts
}

// Whether a studied `addr` names an instruction in the body.
pub fn is_addressed(code: [Instruction], bodies: [Int?], body: Int) -> Bool {
  for at, instruction in code {
    if bodies[at] is not none and instruction is :function_address(_, to) and bodies[to] == body {
      return true
    }
  }

  false
}

// Whether there's a studied call at `call` that fits a frame in the body.
pub fn plain_fits(code: [Instruction], bodies: [Int?], call: Int, body: Int) -> Bool {
  bodies[call] is not none and match code[call] {
    :call(target) => bodies[target] == body
    :call_register(_) => is_addressed(code, bodies, body)
    else => false
  }
}
