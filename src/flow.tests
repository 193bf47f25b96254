import ./samples { build }

// The fewest instructions that can have run since the function was entered.
type Distance { steps: Size }

Distance is Facts {
  spec fn implies(self, other: Distance) -> Bool { other.steps <= @steps }

  spec fn strength(self) -> Int { @steps }

  fn merge(edit self, other: Distance) -> Bool {
    replace(edit @steps, min(@steps, other.steps)) != @steps
  }
}

// Shows each instruction's distance, or a dot if it can't run.
fn distances(source: Str) -> Text {
  program = build("start: {source}")
  var found: List<Text> = List.filled(program.size(), ".")
  zero = Distance { steps: 0 }
  _ = Flow(program).solve(
    zero,
    zero,
    (_, edit facts) => { facts.steps += 1 },
    (at, facts) => { found[at] = "{facts.steps}" },
  )

  found.join("")
}

test distances {
  "push r0 / halt / push r0"                                       => "01."
  "beq r0, r0, .a / push r0 / push r0 / .a: halt"                  => "0121"
  "beq r0, r0, .b / push r0 / push r0 / .a: halt / .b: jump .a"    => "01221"
  "switch r0, 2 / jump .a / jump .a / trap / .a: push r0"          => "01112"
  "switch r0, 1 / jump start"                                      => "01"
  "addr r0, f / callr r0 / halt / f: ret / g: call h / h: ret"     => "0120.."
  "call f / halt / f: jump g / g: beq r0, r0, .a / trap / .a: ret" => "010122"
  "call f / halt / f: switch r0, 1 / jump .a / trap / .a: ret"     => "010112"
}

test "nothing follows a call that never returns" {
  expect distances("call f / halt / f: trap") == "0.0"
  expect distances("call f / halt / f: call f / ret") == "0.0."
  expect distances("call f / halt / f: call g / ret / g: jump g") == "0.0.0"
  expect distances("call f / halt / g: ret / f: call g / trap") == "0.001"
  expect distances("call f / halt / g: ret / f: call g") == "0.00"
  expect distances("call f / halt / f: beq r0, r0, .a / call f / .a: ret") == "01011"
}

// `solve` is proved to allow for every path. This checks that it allows for no others, in code with
// any loops and recursion, since that would make a frame unknown for no cause.
type Spot = u32 where it < 8
type Line = other | ret | trap | jump(Spot) | branch(Spot) | switch(Spot) | call(Spot) | addr(Spot)

fn line_text(line: Line) -> Text {
  match line {
    :other => "push r0"
    :ret => "ret"
    :trap => "trap"
    :jump(to) => "jump .at{to}"
    :branch(to) => "beq r0, r1, .at{to}"
    :switch(to) => "switch r0, 1 / jump .at{to}"
    :call(to) => "call .at{to}"
    :addr(to) => "addr r0, .at{to}"
  }
}

fn plain_next(code: [Instruction], at: Int, can_return: [Bool]) -> List<Int> {
  next: List<Int> = match code[at] {
    :ret | :trap => []
    :jump(to) => [to]
    :branch(_, _, _, to) => [to, at + 1]
    :switch(_, _) => [at + 1, at + 2]
    :call(callee) if not can_return[callee] => []
    else => [at + 1]
  }

  next.filter(to => to < code.size)
}

// Keeps going over all the code, often enough for the longest path.
fn plain_distances(code: [Instruction]) -> Text {
  var can_return = code.map(instruction => instruction is :ret)
  for _ in code {
    for at in 0..code.size {
      if plain_next(code, at, can_return).any(to => can_return[to]) { can_return[at] = true }
    }
  }

  var fewest: List<Int?> = List.filled(code.size, none)
  fewest[0] = 0
  for _ in 0..2 * code.size {
    for at, instruction in code {
      steps = fewest[at] else continue
      if instruction is :call(callee) | :function_address(_, callee) { fewest[callee] = 0 }
      for to in plain_next(code, at, can_return) {
        fewest[to] = min(fewest[to] else steps + 1, steps + 1)
      }
    }
  }

  fewest.map(steps => steps.map(n => "{n}") else ".").join("")
}

test "the paths that are followed are just those of a plain search" (lines: [Line; 8]) {
  source = List.filled_by(lines.size, at => ".at{at}: {line_text(lines[at])}").join(" / ")
  expect distances(source) == plain_distances(build("start: {source}").code)
}
