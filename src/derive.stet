// Works out the rule at every instruction of a program, from its code alone.
import ./bodies { Bodies }
import ./copies { Copies }
import ./flow { Flow }
import ./layout
import ./machine { Position }
import ./positions
import ./program { Program, ProgramId }
import ./rule { Rule }

// Few rules are different, so each is stored once and the instructions have their numbers.
pub data Derived {
  program: ProgramId,
  rules: List<Rule>,
  rule_numbers: List<u32>,
  calls: List<Position>,
  bodies: Bodies,
}
  where 1 <= rule_numbers.size <= machine.max_instructions,
    every number in rule_numbers { number < rules.size }

pub fn Derived.rule_at(self, at: Int) -> Rule { @rules[@rule_numbers[at]] }

// No rule has two numbers, and the calls are in order and in the code.
pub spec fn Derived.is_tidy(self) -> Bool {
  (every j in 0..@rules.size {
    every i in 0..j { @rules[i] != @rules[j] }
  })
    and @rules.size <= u32.max_value()
    and positions.is_ascending(@calls)
    and (every call in @calls { call < @rule_numbers.size })
    and @bodies.is_tidy(@rule_numbers.size)
}

pub fn derive(program: Program) -> Derived {
  claim result.program == program.id and result.rule_numbers.size == program.code.size
  claim result.is_tidy()
  claim every call in result.calls { program.code[call] is :call(_) | :call_register(_) }
  claim never panics
  claim terminates

  paths = Flow(program)
  layouts = layout.find(program, paths)

  var numbers = Map<Rule, u32>.of_pairs([(:unknown(:unreached), 0)])
  var rule_numbers = List.filled(program.size(), u32(0)), calls = List<Position>()
  var is_studied = List.filled(program.size(), false)
  var previous = Rule.unknown(:unreached), number = u32(0)
  _ = paths.solve(
    Copies.on_entry(is_outermost: true),
    Copies.on_entry(is_outermost: false),
    (at, edit facts) => facts.step(program.code[at], layouts[at]),
    (at, facts) => {
      invariant positions.is_ascending(calls), every call in calls { call < at }
      invariant number < numbers.size <= at + 1, every _, known in numbers { known < numbers.size }
      invariant rule_numbers.size == program.code.size,
        every known in rule_numbers { known < numbers.size }

      found = facts.rule(layouts[at])
      if found != previous {
        number = numbers.get_or_insert(found, u32(numbers.size))
        previous = found
      }

      rule_numbers[at] = number
      is_studied[at] = true
      if program.code[at].is_call() { calls.push(u32(at)) }
    },
  )

  Derived {
    program: program.id,
    rules: numbers.keys(),
    rule_numbers,
    calls,
    bodies: bodies.find(program, paths, is_studied),
  }
}
