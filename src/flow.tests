import ./plain_paths { Line, plain_distances, source_of }
import ./samples { build }

// The fewest instructions that can have run since the function was entered.
type Distance { steps: Size }

Distance is Facts {
  spec fn implies(self, other: Distance) -> Bool { other.steps <= @steps }

  spec fn strength(self) -> Int { @steps }

  fn merge(edit self, other: Distance) -> Bool {
    replace(edit @steps, min(@steps, other.steps)) != @steps
  }
}

// Shows each instruction's distance, or a dot if it can't run.
fn distances(source: Str) -> Text {
  program = build("start: {source}")
  var found: List<Text> = List.filled(program.size(), ".")
  zero = Distance { steps: 0 }
  _ = Flow(program).solve(
    zero,
    zero,
    (_, edit facts) => { facts.steps += 1 },
    (at, facts) => { found[at] = "{facts.steps}" },
  )

  found.join("")
}

test distances {
  "push r0 / halt / push r0"                                       => "01."
  "beq r0, r0, .a / push r0 / push r0 / .a: halt"                  => "0121"
  "beq r0, r0, .b / push r0 / push r0 / .a: halt / .b: jump .a"    => "01221"
  "switch r0, 2 / jump .a / jump .a / trap / .a: push r0"          => "01112"
  "switch r0, 1 / jump start"                                      => "01"
  "addr r0, f / callr r0 / halt / f: ret / g: call h / h: ret"     => "0120.."
  "call f / halt / f: jump g / g: beq r0, r0, .a / trap / .a: ret" => "010122"
  "call f / halt / f: switch r0, 1 / jump .a / trap / .a: ret"     => "010112"
}

test "nothing follows a call that never returns" {
  expect distances("call f / halt / f: trap") == "0.0"
  expect distances("call f / halt / f: call f / ret") == "0.0."
  expect distances("call f / halt / f: call g / ret / g: jump g") == "0.0.0"
  expect distances("call f / halt / g: ret / f: call g / trap") == "0.001"
  expect distances("call f / halt / g: ret / f: call g") == "0.00"
  expect distances("call f / halt / f: beq r0, r0, .a / call f / .a: ret") == "01011"
}

// `solve` is proved to allow for every path. This checks that it allows for no others, in code with
// any loops and recursion, since that would make a frame unknown for no cause.
test "the paths that are followed are just those of a plain search" (lines: [Line; 8]) {
  source = source_of(lines)
  plain = plain_distances(build("start: {source}").code)
  expect distances(source) == plain.map(steps => steps.map(n => "{n}") else ".").join("")
}
