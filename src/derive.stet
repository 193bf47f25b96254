// Works out the rule at every instruction of a program, from its code alone.
import ./copies { Copies }
import ./flow { Flow }
import ./layout
import ./machine { Position }
import ./program { Program, ProgramId }
import ./rule { Rule }

// Few rules are different, so each is stored once and the instructions have their numbers.
pub data Derived {
  program: ProgramId,
  rules: List<Rule>,
  rule_numbers: List<u32>,
  calls: List<Position>,
}
  where 1 <= rule_numbers.size <= machine.max_instructions,
    every number in rule_numbers { number < rules.size }

pub fn Derived.rule_at(self, at: Int) -> Rule { @rules[@rule_numbers[at]] }

pub fn derive(program: Program) -> Derived {
  paths = Flow(program)
  layouts = layout.find(program, paths)

  var numbers = Map<Rule, u32>.of_pairs([(:unknown(:unreached), 0)])
  var rule_numbers = List.filled(program.size(), u32(0)), calls = List<Position>()
  var previous = Rule.unknown(:unreached), number = u32(0)
  _ = paths.solve(
    Copies.on_entry(is_outermost: true),
    Copies.on_entry(is_outermost: false),
    (at, edit facts) => facts.step(program.code[at], layouts[at]),
    (at, facts) => {
      found = facts.rule(layouts[at])
      if found != previous {
        number = numbers.get_or_insert(found, u32(numbers.size))
        previous = found
      }

      rule_numbers[at] = number
      if program.code[at].is_call() { calls.push(at) }
    },
  )

  Derived { program: program.id, rules: numbers.keys(), rule_numbers, calls }
}
