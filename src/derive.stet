// Works out the rule at every instruction of a program, from its code alone.
import ./bodies { Bodies }
import ./flow { Flow }
import ./layout { Layout }
import ./machine { Position }
import ./program { Program, ProgramId }
import ./register_sets { Registers, all_registers }
import ./rule { Detail, Rule }
import ./rule_choice
import ./tracker { Outlook, Tracker }

// Few rules are different, so each is stored once and the instructions have their numbers.
pub data Derived {
  program: ProgramId,
  detail: Detail = :full,
  rules: List<Rule>,
  rule_numbers: List<u32>,
  calls: List<Call>,
  bodies: Bodies,
}
  where 1 <= rule_numbers.size <= machine.max_instructions,
    every number in rule_numbers { number < rules.size }

// A `callr` has no target.
pub data Call { at: Position, target: Position? }

pub fn Derived.rule_at(self, at: Int) -> Rule { @rules[@rule_numbers[at]] }

// Whether the call could have led to a frame that's at the instruction.
pub spec fn Derived.fits(self, call: Call, at: Int) -> Bool {
  @bodies.numbers.get(at) is some(body)
    and if call.target is some(target) {
      @bodies.numbers.get(target) == body
    } else {
      @bodies.addressed.has(body)
    }
}

// No rule has two numbers or says more than its detail allows, and the calls are in order and in
// the code.
pub spec fn Derived.is_tidy(self) -> Bool {
  (every j in 0..@rules.size {
    every i in 0..j { @rules[i] != @rules[j] }
  })
    and @rules.size <= u32.max_value()
    and (@detail is :full or every rule in @rules { rule.is_lean() })
    and are_in_order(@calls)
    and (every call in @calls {
      call.at < @rule_numbers.size
        and if call.target is some(target) { target < @rule_numbers.size }
    })
    and @bodies.is_tidy(@rule_numbers.size)
}

spec fn are_in_order(calls: [Call]) -> Bool {
  every j in 0..calls.size {
    every i in 0..j { calls[i].at < calls[j].at }
  }
}

spec fn is_call_in(program: Program, call: Call) -> Bool {
  match program.code.get(call.at) {
    some(:call(target)) => call.target == target
    some(:call_register(_)) => call.target is none
    else => false
  }
}

pub fn derive(program: Program) -> Derived {
  claim result.program == program.id and result.rule_numbers.size == program.code.size
  claim result.is_tidy() and result.detail is :full
  claim every call in result.calls { is_call_in(program, call) }
  claim never panics
  claim terminates

  paths = Flow(program)
  layouts = layout.find(program, paths)

  // First suppose that every register is restored. The code is only studied again if that mattered
  // somewhere that the returns don't bear it out.
  hope = Outlook { can_return: true, restored: all_registers }
  var outlooks = List.filled(program.size(), hope)
  (hopeful, doubts) = study(program, paths, layouts, outlooks)
  if doubts.is_empty() { return hopeful }

  correct_outlooks(edit outlooks, paths, hopeful.bodies, doubts)
  if doubts.all(doubt => doubt.unlisted & ~outlooks[doubt.at].restored == 0) { return hopeful }
  study(program, paths, layouts, outlooks).0
}

// An instruction where some values may be unlisted, or a `ret` where some aren't seen in place.
type Doubt { at: Position, unlisted: Registers, unrestored: Registers }

inline fn correct_outlooks(edit outlooks: [Outlook], paths: Flow, found: Bodies, doubts: [Doubt]) {
  var unrestored = List.filled(outlooks.size, Registers(0))
  for doubt in doubts { unrestored[found.numbers[doubt.at]] |= doubt.unrestored }
  for at, edit outlook in outlooks {
    outlook.can_return = paths.can_return(u32(at))
    outlook.restored = if outlook.can_return { ~unrestored[found.numbers[at]] } else { 0 }
  }
}

fn study(
  program: Program,
  paths: Flow,
  layouts: [Layout],
  outlooks: [Outlook],
) -> (Derived, List<Doubt>) {
  proved require paths.is_for(program)
  proved require layouts.size == program.code.size and outlooks.size == program.code.size
  claim result.0.program == program.id and result.0.rule_numbers.size == program.code.size
  claim result.0.is_tidy() and result.0.detail is :full
  claim every call in result.0.calls { is_call_in(program, call) }
  claim every doubt in result.1 { doubt.at < program.code.size }
  claim never panics
  claim terminates

  var numbers = Map<Rule, u32>.of_pairs([(:unknown(:unreached), 0)])
  var rule_numbers = List.filled(program.size(), u32(0)), calls = List<Call>()
  var is_studied = List.filled(program.size(), false), doubts = List<Doubt>()
  var previous = Rule.unknown(:unreached), number = u32(0)
  _ = paths.solve(
    Tracker.on_entry(is_outermost: true),
    Tracker.on_entry(is_outermost: false),
    (at, edit facts) => facts.step(program.code[at], layouts[at], outlooks[at]),
    (at, facts) => {
      invariant are_in_order(calls),
        every call in calls { call.at < at and is_call_in(program, call) }
      invariant number < numbers.size <= at + 1, every _, known in numbers { known < numbers.size }
      invariant rule_numbers.size == program.code.size,
        every known in rule_numbers { known < numbers.size }
      invariant doubts.size <= at, every doubt in doubts { doubt.at < at }

      found = rule_choice.choose(facts, program.code[at], layouts[at], outlooks[at])
      if found != previous {
        number = numbers.get_or_insert(found, u32(numbers.size))
        previous = found
      }

      rule_numbers[at] = number
      is_studied[at] = true
      if program.code[at].is_call() {
        calls.push(Call { at: u32(at), target: program.code[at].target() })
      }

      unrestored = if program.code[at] is :ret { facts.copies.out_of_place() } else { 0 }
      if facts.guesses.unlisted | unrestored != 0 {
        doubts.push(Doubt { at: u32(at), unlisted: facts.guesses.unlisted, unrestored })
      }
    },
  )

  derived = Derived {
    program: program.id,
    rules: numbers.keys(),
    rule_numbers,
    calls,
    bodies: bodies.find(program, paths, is_studied),
  }

  (derived, doubts)
}

// Leaves s0 to s4 out of every rule. Rules that are then the same get one number.
pub fn Derived.to_lean(take self) -> Derived {
  proved require @is_tidy()
  claim result.is_tidy() and result.detail is :lean
  claim result.rule_numbers.size == (old self).rule_numbers.size
  claim every at in 0..result.rule_numbers.size {
    result.rule_at(at).is_lean_form_of((old self).rule_at(at))
  }

  claim result.program == old @program
    and result.calls == old @calls
    and result.bodies == old @bodies
  claim never panics
  claim terminates

  var numbers = Map<Rule, u32>(), renumbered = List<u32>()
  for done, rule in @rules {
    invariant renumbered.size == done and numbers.size <= done
    invariant every lean, number in numbers {
      lean.is_lean() and numbers.keys().get(number) == lean
    }

    invariant every i in 0..done {
      numbers.keys().get(renumbered[i]) is some(lean) and lean.is_lean_form_of(@rules[i])
    }

    renumbered.push(numbers.get_or_insert(rule.to_lean(), u32(numbers.size)))
  }

  rule_numbers = @rule_numbers.map(number => renumbered[number])
  Derived { ..self, detail: :lean, rules: numbers.keys(), rule_numbers }
}
