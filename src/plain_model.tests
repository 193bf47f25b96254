// A slow, plain version of the analysis for code without loops. It merges nothing: it keeps what
// every single path has in each register and word, and then sees what the paths have in common.
import ./derive
import ./machine { Register }
import ./rule { Place, Rule, kept_registers }
import ./samples { build }

// Few registers and offsets, so that steps often touch the same one.
table Few | register: Register {
  r0      | :r0
  lr      | :lr
  s0      | :s0
  fp      | :fp
  sp      | :sp
}

type Words = Int where -2 <= it <= 2
type Skip = Int where 0 <= it <= 3

type Step =
  | push(Few)
  | pop(Few)
  | add(Few, Few, Words)
  | overwrite(Few)
  | load(Few, Few, Words)
  | store(Few, Few, Words)
  | call
  | maybe_skip(Skip)

type Steps = List<Step> where it.size <= 14

// The steps begin at position 3, as a function that's called or as the program's start.
fn source_of(steps: [Step], is_start: Bool = false) -> Text {
  var source = if is_start {
    "halt / halt / g: ret / start:"
  } else {
    "start: call f / halt / g: ret / f:"
  }

  for at, step in steps {
    source.add(" / .at{at}: ")
    source.add(match step {
      :push(a) => "push {a.name}"
      :pop(a) => "pop {a.name}"
      :add(a, b, words) => "addi {a.name}, {b.name}, {4 * words}"
      :overwrite(a) => "xor {a.name}, r1, r2"
      :load(a, b, words) => "load {a.name}, [{b.name}{rule.signed_text(i32(4 * words))}]"
      :store(a, b, words) => "store {a.name}, [{b.name}{rule.signed_text(i32(4 * words))}]"
      :call => "call g"
      :maybe_skip(count) => "beq r1, r2, .at{min(at + 1 + count, steps.size)}"
    })
  }

  "{source} / .at{steps.size}: trap"
}

type Content = base_plus(Int) | on_entry(Register) | junk

type World {
  registers: Map<Register, Content>,
  stack: Map<Int, Content>,
  loaded: Set<Register> = Set(),
  maybe_freed: Set<Register> = Set(),  // These were loaded, and then sp moved to an unknown place.
  is_exposed: Bool = false,  // Words may have been changed, in a way that the code doesn't show.
  unsure: Set<Register> = Set(),  // The code doesn't show which copy of these is the save.
}

fn World.get(self, register: Register) -> Content { @registers.get(register) else :junk }

fn plus(content: Content, n: Int) -> Content {
  if content is :base_plus(offset) {
    :base_plus(offset + n)
  } else if n == 0 {
    content
  } else {
    :junk
  }
}

// The offset from the base that the register plus n has on every path.
fn agreed(worlds: [World], register: Register, n: Int) -> Int? {
  :base_plus(offset) = worlds[0].get(register) else return none
  if worlds.all(world => world.get(register) == :base_plus(offset)) { offset + n } else { none }
}

fn World.word(self, at: Int?) -> Content { @stack.get(at else return :junk) else :junk }

fn World.load(edit self, register: Register, at: Int?) {
  content = @word(at)
  if content is :on_entry(kept) and @is_exposed { @unsure.add(kept) }
  if at is none or content == :on_entry(register) { @unsure.add(register) }
  @registers[register] = content
}

// Only values from the entry are followed through memory, and only in the function's own frame.
fn World.store(edit self, at: Int?, content: Content) {
  if at is some(offset) {
    @stack[offset] = if offset < 0 and content is :on_entry(_) { content } else { :junk }
  } else {
    @is_exposed = true
  }

  if content is :on_entry(kept) and (at is none or @stack.count((_, it) => it == content) > 4) {
    @unsure.add(kept)
  }
}

fn after(worlds: [World], step: Step) -> List<World> {
  var next = copy worlds
  for edit world in next {
    match step {
      :push(a) => {
        world.store(agreed(worlds, :sp, -4), world.get(a.register))
        world.registers[:sp] = plus(world.get(:sp), -4)
      }
      :pop(a) => {
        world.registers[:sp] = plus(world.get(:sp), 4)
        world.load(a.register, agreed(worlds, :sp, 0))
      }
      :add(a, b, words) => world.registers[a.register] = plus(world.get(b.register), 4 * words)
      :overwrite(a) => world.registers[a.register] = :junk
      :load(a, b, words) => world.load(a.register, agreed(worlds, b.register, 4 * words))
      :store(a, b, words) =>
        world.store(agreed(worlds, b.register, 4 * words), world.get(a.register))
      :call => for register in [Register.r0, :lr] { world.registers[register] = :junk }
      :maybe_skip(_) => {}
    }

    if step is :pop(a) | :load(a, _, _) { world.loaded.add(a.register) }
  }

  if agreed(next, :sp, 0) is some(sp) {
    for edit world in next { world.stack.retain((offset, _) => offset >= sp) }
  } else if step is :pop(_) | :add(:sp, _, _) | :overwrite(:sp) | :load(:sp, _, _) {
    for edit world in next {
      world.maybe_freed.add_all(world.loaded)
      world.is_exposed = true
    }
  }

  next
}

// Every place that has the register's value from the entry on all the paths.
fn places_of(worlds: [World], kept: Register) -> List<Place> {
  var places = List<Place>()
  for register in Register.all {
    if worlds.all(world => world.get(register) == :on_entry(kept)) {
      places.push(:in_register(register))
    }
  }

  for offset, _ in worlds[0].stack {
    if worlds.all(world => world.word(offset) == :on_entry(kept)) {
      places.push(:on_stack(i32(offset)))
    }
  }

  places
}

fn may_be_lost(worlds: [World], kept: Register) -> Bool {
  worlds.any(world => world.maybe_freed.has(kept))
    or (worlds.any(world => world.is_exposed) and worlds.any(world => world.unsure.has(kept)))
}

// Whether some path has a copy that another lacks, in a word or in another register that outlasts
// calls.
fn is_kept_differently(worlds: [World], kept: Register) -> Bool {
  common = places_of(worlds, kept)
  worlds.any(world => places_of([world], kept).any(place => {
    is_keeper = place is not :in_register(:r0 | :lr) and place != :in_register(kept)
    is_keeper and not common.has(place)
  }))
}

fn check_rule(found: Rule, worlds: [World]) {
  if Register.all.all(register => agreed(worlds, register, 0) is none) {
    are_different = worlds.any(world => world.get(:sp) != worlds[0].get(:sp))
    expect found is :unknown(:paths_disagree | :base_lost)
    if are_different and worlds.any(world => world.get(:sp) is :base_plus(_)) {
      expect found == :unknown(:paths_disagree)
    }
  } else if places_of(worlds, :lr).is_empty() {
    expect found == :unknown(:return_lost)
  } else if not (may_be_lost(worlds, :lr) and found == :unknown(:return_lost)) {
    :known(frame) = found else panic("the paths agree, but the rule is {found}")
    expect agreed(worlds, frame.base.register, frame.base.offset) == 0
    for kept, place in frame.places {
      places = places_of(worlds, kept_registers[kept])
      expect if place is :lost {
        places.is_empty() or may_be_lost(worlds, kept_registers[kept])
      } else {
        places.has(place)
      }
    }
  }
}

fn check_steps(steps: [Step]) {
  derived = derive.derive(build(source_of(steps)))
  var entry = World {
    registers: Map.of(kept_registers, it => (it, Content.on_entry(it))),
    stack: Map(),
  }

  entry.registers[:sp] = :base_plus(0)

  var arriving = List.filled(steps.size + 1, List<World>())
  arriving[0].push(entry)
  for at in 0..=steps.size {
    unsure = kept_registers.filter(kept => is_kept_differently(arriving[at], kept))
    for edit world in arriving[at] {
      world.unsure.extend(unsure)

      // A call's rule is also used while its callee runs.
      if steps.get(at) is some(:call) { world.is_exposed = true }
    }

    check_rule(derived.rule_at(at + 3), arriving[at])
    step = steps.get(at) else break
    for world in after(arriving[at], step) {
      arriving[at + 1].push_unique(world)
      if step is :maybe_skip(count) { arriving[min(at + 1 + count, steps.size)].push_unique(world) }
    }
  }
}

test "each rule says just what all the paths have in common" (steps: Steps) { check_steps(steps) }

test "the same holds once a frame has been set up" (steps: Steps, has_frame_register: Bool) {
  var setup: List<Step> = [:push(:lr), :push(:fp), :push(:s0)]
  if has_frame_register { setup.push(:add(:fp, :sp, 1)) }
  check_steps(setup + steps)
}

// The start has no caller to find, so it's only unknown where its paths disagree.
test "the same code is outermost if the program starts in it" (steps: Steps) {
  called = derive.derive(build(source_of(steps)))
  started = derive.derive(build(source_of(steps, is_start: true)))
  for at in 3..=steps.size + 3 {
    found = started.rule_at(at)
    match called.rule_at(at) {
      :known(frame) => expect found == :outermost(frame.base)
      :unknown(:return_lost) => expect found is :outermost(some(_))
      :unknown(:base_lost) => expect found == :outermost(none)
      else => expect found == :unknown(:paths_disagree) and found == called.rule_at(at)
    }
  }
}

test "sp is one of the places that paths can differ in" {
  check_steps([:push(:lr), :add(:fp, :sp, 0), :maybe_skip(1), :pop(:sp), :call])
}
