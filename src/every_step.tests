// At every instruction of programs in the styles that compilers use, the backtrace is compared with
// the calls that were really made.
import ./backtrace { Backtrace, Stop }
import ./compiler_styles { Mix, generate }
import ./derive { Derived }
import ./machine { Register }
import ./rule { Detail, Frame, kept_registers }
import ./samples { build, position_at }
import ./stepping { RealFrame, check_frame, check_nothing_is_false, saved_registers, step_through }

// The backtrace has every frame and saved register, as far as the first unknown range.
fn check_backtrace(found: Backtrace, real: [RealFrame]) {
  last = real.find_where(call => call.unknown is not none) else real.size - 1
  expect found.calls.size == last + 1
  expect found.stop == real[last].unknown.map(reason => Stop.unknown(reason))
  for depth, shown in found.calls { check_frame(shown, real[depth], saved_registers) }
}

test "at every instruction, the backtrace is the real chain of calls" (
  seed: u32,
  has_unknown_ranges: Bool,
) {
  mix: Mix = if has_unknown_ranges { :with_unknown_ranges } else { :plain }
  step_through(generate(seed, mix), :full, check_backtrace)
}

test "no backtrace is false where a moving sp frees saved words" (seed: u32, detail: Detail) {
  step_through(generate(seed, :with_reuse), detail, check_nothing_is_false)
}

// A change to the generator could otherwise leave the tests above with little to check.
test "the programs reach deep chains, and each unknown range both at the crash and in a caller" {
  var endings = Set<(Stop?, Bool)>(), deepest = 0
  for seed in 0..u32(12) {
    step_through(generate(seed, :with_unknown_ranges), :full, (found, real) => {
      check_backtrace(found, real)
      endings.add((found.stop, found.calls.size > 1))
      deepest = max(deepest, found.calls.size)
    })
  }

  expect deepest >= 6
  for stop in [none, Stop.unknown(:paths_disagree), :unknown(:base_lost)] {
    expect endings.has((stop, false)) and endings.has((stop, true))
  }
}

// With a lean table, the backtrace is the real one as far as the first caller whose full rule needs
// one of s0 to s4, or an fp that was kept there.
fn check_lean_backtrace(found: Backtrace, real: [RealFrame], full: Derived) {
  var known = copy Register.all[..]
  for depth, call in real {
    check_frame(found.calls[depth], call, known)

    stop: Stop? = match full.rule_at(position_at(call.address)) {
      :outermost(_) => none
      :unknown(reason) => :unknown(reason)
      :known(frame) if not known.has(frame.base.register) => :base_unavailable(frame.base.register)
      :known(frame) if not can_recover(frame, :lr, known) => :return_unavailable
      :known(frame) => {
        known = if can_recover(frame, :fp, known) { [:sp, :fp] } else { [:sp] }
        continue
      }
    }

    expect found.calls.size == depth + 1 and found.stop == stop
    expect stop is not none or found.calls.size == real.size
    return
  }

  panic("no frame is outermost")
}

// Whether the stack or the known registers have what the wanted one held on entry to the frame.
fn can_recover(frame: Frame, wanted: Register, known: [Register]) -> Bool {
  place = frame.places[kept_registers.find(wanted) else panic("rules give no place for it")]
  place is :on_stack(_) or (place is :in_register(register) and known.has(register))
}

// Returns how each backtrace ended, and how many frames it had.
fn check_lean_table(seed: u32, mix: Mix) -> Set<(Stop?, Int)> {
  source = generate(seed, mix)
  full = derive.derive(build(source))
  var endings = Set<(Stop?, Int)>()
  step_through(source, :lean, (found, real) => {
    check_lean_backtrace(found, real, full)
    endings.add((found.stop, found.calls.size))
  })

  endings
}

test "at every instruction, a lean table gives the real calls until one needs s0 to s4" (
  seed: u32,
  has_unknown_ranges: Bool,
) {
  _ = check_lean_table(seed, if has_unknown_ranges { :with_unknown_ranges } else { :plain })
}

test "with lean tables, the programs reach deep chains, and callers that need s0 to s4" {
  var endings = Set<(Stop?, Int)>()
  for seed in 0..u32(12) { endings.add_all(check_lean_table(seed, :plain)) }

  expect endings.any(((stop, count)) => stop is none and count >= 5)
  expect endings.any(((stop, _)) => stop is some(:base_unavailable(_)))
  expect endings.any(((stop, _)) => stop is some(:return_unavailable))
}
