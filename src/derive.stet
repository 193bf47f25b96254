// Works out the rule at every instruction of a program, from its code alone.
import ./bodies { Bodies }
import ./flow { Flow }
import ./layout { Layout }
import ./machine { Position }
import ./numbering { Numbering }
import ./outlook { Evidence, Outlook }
import ./program { Program, ProgramId }
import ./rule { Detail, Rule }
import ./rule_choice
import ./tracker { Tracker }

// Few rules are different, so each is stored once and the instructions have their numbers.
pub data Derived {
  program: ProgramId,
  detail: Detail = :full,
  rules: List<Rule>,
  rule_numbers: List<u32>,
  calls: List<Call>,
  bodies: Bodies,
}
  where 1 <= rule_numbers.size <= machine.max_instructions,
    every number in rule_numbers { number < rules.size }

// A `callr` has no target.
pub data Call { at: Position, target: Position? }

pub fn Derived.rule_at(self, at: Int) -> Rule { @rules[@rule_numbers[at]] }

// Whether the call could have led to a frame that's at the instruction.
pub spec fn Derived.fits(self, call: Call, at: Int) -> Bool {
  @bodies.numbers.get(at) is some(body)
    and if call.target is some(target) {
      @bodies.numbers.get(target) == body
    } else {
      @bodies.addressed.has(body)
    }
}

// No rule has two numbers or says more than its detail allows, and the calls are in order and in
// the code.
pub spec fn Derived.is_tidy(self) -> Bool {
  (every j in 0..@rules.size {
    every i in 0..j { @rules[i] != @rules[j] }
  })
    and @rules.size <= u32.max_value()
    and (@detail is :full or every rule in @rules { rule.is_lean() })
    and are_in_order(@calls)
    and (every call in @calls {
      call.at < @rule_numbers.size
        and if call.target is some(target) { target < @rule_numbers.size }
    })
    and @bodies.is_tidy(@rule_numbers.size)
}

spec fn are_in_order(calls: [Call]) -> Bool {
  every j in 0..calls.size {
    every i in 0..j { calls[i].at < calls[j].at }
  }
}

spec fn is_call_in(program: Program, call: Call) -> Bool {
  match program.code.get(call.at) {
    some(:call(target)) => call.target == target
    some(:call_register(_)) => call.target is none
    else => false
  }
}

pub fn derive(program: Program) -> Derived {
  claim result.program == program.id and result.rule_numbers.size == program.code.size
  claim result.is_tidy() and result.detail is :full
  claim every call in result.calls { is_call_in(program, call) }
  claim never panics
  claim terminates

  paths = Flow(program)
  layouts = layout.find(program, paths)
  var outlooks = List.filled(program.size(), outlook.hopeful)
  (numbered, evidence) = study(program, paths, layouts, outlooks)
  first_try = with_calls_and_bodies(numbered, program, paths, layouts)
  was_misled = evidence.correct(edit outlooks, paths, first_try.bodies)
  if not was_misled { return first_try }

  with_calls_and_bodies(study(program, paths, layouts, outlooks).0, program, paths, layouts)
}

// Finds each instruction's rule, given what lies ahead of it.
fn study(
  program: Program,
  paths: Flow,
  layouts: [Layout],
  outlooks: [Outlook],
) -> (Numbering, Evidence) {
  proved require paths.is_for(program)
  proved require layouts.size == program.code.size and outlooks.size == program.code.size
  claim result.0.by_instruction.size == program.code.size
  claim result.0.numbers.size <= program.code.size + 1
  claim result.1.is_before(program.code.size)
  claim never panics
  claim terminates

  var numbered = Numbering(program.size()), evidence = Evidence()
  _ = paths.solve(
    Tracker.on_entry(is_outermost: true),
    Tracker.on_entry(is_outermost: false),
    (at, edit facts) => facts.step(program.code[at], layouts[at], outlooks[at]),
    (at, facts) => {
      invariant numbered.by_instruction.size == program.code.size, numbered.numbers.size <= at + 1
      invariant evidence.is_before(at)

      numbered.set(u32(at), rule_choice.choose(facts, program.code[at], layouts[at], outlooks[at]))
      evidence.note_unlisted(u32(at), facts.guesses.unlisted)
      if program.code[at] is :ret { evidence.note_return(u32(at), facts.copies.out_of_place()) }
    },
  )

  (numbered, evidence)
}

fn with_calls_and_bodies(
  take numbered: Numbering,
  program: Program,
  paths: Flow,
  layouts: [Layout],
) -> Derived {
  proved require paths.is_for(program) and layouts.size == program.code.size
  proved require numbered.by_instruction.size == program.code.size
  proved require numbered.numbers.size <= program.code.size + 1
  claim result.program == program.id and result.rule_numbers.size == program.code.size
  claim result.is_tidy() and result.detail is :full
  claim every call in result.calls { is_call_in(program, call) }

  is_studied = layouts.map(layout => layout.is_studied())
  (rules, rule_numbers) = numbered.into_lists()
  Derived {
    program: program.id,
    rules,
    rule_numbers,
    calls: list_calls(program, is_studied),
    bodies: bodies.find(program, paths, is_studied),
  }
}

fn list_calls(program: Program, is_studied: [Bool]) -> List<Call> {
  proved require is_studied.size == program.code.size
  claim are_in_order(result), every call in result { is_call_in(program, call) }

  var calls = List<Call>()
  for at, instruction in program.code {
    if is_studied[at] and instruction.is_call() {
      calls.push(Call { at: u32(at), target: instruction.target() })
    }
  }

  calls
}

// Leaves s0 to s4 out of every rule. Rules that are then the same get one number.
pub fn Derived.to_lean(take self) -> Derived {
  proved require @is_tidy()
  claim result.is_tidy() and result.detail is :lean
  claim result.rule_numbers.size == (old self).rule_numbers.size
  claim every at in 0..result.rule_numbers.size {
    result.rule_at(at).is_lean_form_of((old self).rule_at(at))
  }

  claim result.program == old @program
    and result.calls == old @calls
    and result.bodies == old @bodies
  claim never panics
  claim terminates

  var numbers = Map<Rule, u32>(), renumbered = List<u32>()
  for done, rule in @rules {
    invariant renumbered.size == done and numbers.size <= done
    invariant every lean, number in numbers {
      lean.is_lean() and numbers.keys().get(number) == lean
    }

    invariant every i in 0..done {
      numbers.keys().get(renumbered[i]) is some(lean) and lean.is_lean_form_of(@rules[i])
    }

    renumbered.push(numbers.get_or_insert(rule.to_lean(), u32(numbers.size)))
  }

  rule_numbers = @rule_numbers.map(number => renumbered[number])
  Derived { ..self, detail: :lean, rules: numbers.keys(), rule_numbers }
}
