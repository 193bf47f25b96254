import ./derive
import ./plain_paths { Line, is_addressed, plain_bodies, source_of }
import ./samples { build }

// Shows each instruction's body, or a dot if it isn't studied.
fn bodies_of(source: Str) -> Text {
  derived = derive.derive(build("start: {source}"))
  var text = ""
  for at, number in derived.bodies.numbers {
    text.add(if derived.rule_at(at) == :unknown(:unreached) { "." } else { "{number}" })
  }

  text
}

test bodies_of {
  "call f / halt / f: push r0 / ret"                         => "0022"
  "call f / call g / halt / f: jump h / g: ret / h: ret"     => "000343"
  "call f / call g / halt / f: beq r0, r1, g / ret / g: ret" => "000333"
  "call f / call g / halt / f: jump h / g: jump h / h: ret"  => "000333"
  "call f / halt / f: switch r0, 1 / jump g / ret / g: ret"  => "002222"
  "addr r0, f / callr r0 / halt / f: ret"                    => "0003"
  "call f / halt / g: ret / f: call g / jump f"              => "0.233"
  "call f / f: call g / g: trap"                             => "012"
  "addr r0, f / callr r0 / f: trap"                          => "000"
  "call f / call g / halt / f: ret / beq r0, r1, f / g: ret" => "0003.5"
}

test "only a studied addr counts, and it counts for the whole body" {
  program = build("start: addr r0, g / call f / halt / addr r0, start / f: push r0 / g: ret")
  expect derive.derive(program).bodies.addressed == [4]
}

test "the bodies are just those of a plain search" (lines: [Line; 8]) {
  program = build("start: {source_of(lines)}")
  found = derive.derive(program).bodies
  plain = plain_bodies(program.code)
  for at, body in plain {
    if body is some(first) { expect found.numbers[at] == first }
    expect found.addressed.has(u32(at)) == is_addressed(program.code, plain, at)
  }
}
