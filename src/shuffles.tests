// Generates functions that shuffle one of their caller's values among registers and words, and
// spoil the copies that they don't need, within the calling convention and README.md's limits.
// Each is stopped at every instruction, and no frame or register may be false.
import random { Rng }
import ./machine { Register, volatile_registers }
import ./rule { Detail }
import ./stepping { check_nothing_is_false, step_through }

// The frame's words are numbered from the highest.
const word_count = 6

// How an instruction finds a word.
type Route = frame_register | sp | pointer

type Spoiler = store(Route) | callee | pushes

type Action =
  | move(to: Register, from: Register)
  | overwrite(Register)
  | store(Register, word: Int, Route)
  | load(Register, word: Int, Route)
  | spoil(word: Int, Spoiler)
  | reuse(word: Int, Route, Spoiler)  // Loads the register back from its save, and spoils that.

type Word =
  | junk
  | copy_of
  | changed  // It had a copy, and the code doesn't show that it was spoiled.
  | reused

// Where the value really is, on one path.
type World {
  own: Register,
  is_sized: Bool,  // By a register, so that sp is at no fixed distance from the frame.
  holders: Set<Register>,
  keepers: Set<Register>,  // The holders that got the value by moves alone.
  traced: Set<Register>,   // The keepers that didn't need a branch to go one way.
  words: [Word; word_count] = [Word.junk; word_count],
}

// Whether the code shows which word is meant.
fn World.shows(self, route: Route) -> Bool {
  route is :frame_register or (route is :sp and not @is_sized)
}

fn World.put(edit self, register: Register, has_value: Bool, is_keeper: Bool = false) {
  if has_value { @holders.add(register) } else { @holders.swap_remove(register) }
  if is_keeper { @keepers.add(register) } else { @keepers.swap_remove(register) }
  if is_keeper { @traced.add(register) } else { @traced.swap_remove(register) }
}

fn World.spoil(edit self, word: Int, is_shown: Bool) {
  if is_shown { @words[word] = :junk }
  if @words[word] is :copy_of { @words[word] = :changed }
}

fn World.run(edit self, action: Action) {
  match action {
    :move(to, from) => @put(to, @holders.has(from), @traced.has(from))
    :overwrite(register) => @put(register, false)
    :store(register, word, _) if @holders.has(register) => @words[word] = :copy_of
    :store(_, word, route) | :spoil(word, :store(route)) => @spoil(word, @shows(route))
    :load(register, word, _) => @put(register, @words[word] is :copy_of)
    :spoil(word, :pushes) => for freed in word..word_count { @spoil(freed, not @is_sized) }
    :spoil(word, :callee) => {
      @spoil(word, false)
      for register in volatile_registers { @put(register, false) }
    }
    :reuse(word, route, spoiler) => {
      @run(:load(@own, word, route))
      @words[word] = :reused
      @run(:spoil(word, spoiler))
    }
  }
}

fn World.highest(self) -> Int? { @words.find_where(word => word is :copy_of | :changed) }

// Whether this path may take the action, whatever it leads to.
fn World.may(self, action: Action) -> Bool {
  match action {
    // A save is made from a register that plainly has the value. Putting one back in a reused word
    // by an address that the code doesn't show would break the convention.
    :store(register, word, route) if @holders.has(register) =>
      @traced.has(register) and (@shows(route) or @words[word] is not :reused)

    // If the code shows the load, the word is a copy like any other, and a callee that changes it
    // comes under the limit on a highest copy.
    :reuse(word, route, spoiler) =>
      @highest() == word and @words[word] is :copy_of and not (@shows(route) and spoiler is :callee)
    else => true
  }
}

fn World.is_kept_by(self, register: Register) -> Bool {
  not volatile_registers.has(register)
    and if register == @own { @traced.has(register) } else { @keepers.has(register) }
}

// No path has lost the value. Unless each keeps it in a saved register, no highest copy is changed.
fn are_within_limits(worlds: [World]) -> Bool {
  worlds.all(world => Register.all.any(register => world.is_kept_by(register)))
    or worlds.all(world => {
      highest = world.highest() else return not world.holders.is_empty()
      world.words[highest] is :copy_of
    })
}

fn World.restore(self, route: Route) -> Action {
  if @holders.has(@own) { return :move(@own, @own) }
  if @holders.keys().first() is some(holder) { return :move(@own, holder) }
  :load(@own, @highest() else panic("the value is somewhere"), route)
}

// r5 is always 0.
fn access(mnemonic: Str, register: Register, word: Int, route: Route) -> Text {
  above_sp = 4 * (word_count - 1 - word)
  match route {
    :frame_register => "{mnemonic} {register.name}, [s1-{4 * word + 4}]"
    :sp => "{mnemonic} {register.name}, [sp+{above_sp}]"
    :pointer => "add r1, sp, r5 / {mnemonic} {register.name}, [r1+{above_sp}]"
  }
}

fn code_of(action: Action, own: Register) -> Text {
  match action {
    :move(to, from) => "move {to.name}, {from.name}"
    :overwrite(register) => "set {register.name}, 1"
    :store(register, word, route) => access("store", register, word, route)
    :load(register, word, route) => access("load", register, word, route)
    :spoil(word, :store(route)) => access("store", :r7, word, route)
    :spoil(word, :callee) => "call spoil{word}"
    :spoil(word, :pushes) =>
      "addi sp, sp, {4 * (word_count - word)}" + " / push r7".repeat(word_count - word)
    :reuse(word, route, spoiler) =>
      "{access("load", own, word, route)} / {code_of(:spoil(word, spoiler), own)}"
  }
}

// r6 says which of the two paths is taken.
fn on_path(path: Int, code: Str, label: Str) -> Text {
  "{if path == 0 { "bne" } else { "beq" }} r6, r5, {label} / {code} / {label}:"
}

fn pick<T: Copy + Owned>(edit rng: Rng, choices: [T]) -> T { choices[rng.below(choices.size)] }

fn draw_action(edit rng: Rng, own: Register, words: [Int]) -> Action {
  registers = [own, own, own, :r2, :s2, :s3]
  register = pick(edit rng, registers)
  word = pick(edit rng, words)
  route = pick(edit rng, Route.all)
  spoiler = pick(edit rng, [Spoiler.store(pick(edit rng, Route.all)), :callee, :pushes])
  match rng.below(12) {
    0 | 1 => :move(register, pick(edit rng, registers))
    2 | 3 => :overwrite(register)
    4..=6 => :store(register, word, route)
    7 | 8 => :load(register, word, route)
    9 => :reuse(word, route, spoiler)
    else => :spoil(word, spoiler)
  }
}

// Shuffles the value, and then puts it back in its own register.
fn shuffle(edit rng: Rng, own: Register, is_sized: Bool) -> Text {
  at_first = Set.of([own])
  entry = World { own, is_sized, holders: at_first, keepers: at_first, traced: at_first }
  words = rng.sample(List.filled_by(word_count, word => word), pick(edit rng, [1, 2, 3, 6]))
  has_branches = rng.chance(0.4)
  var worlds: List<World> = [entry, entry], lines = List<Text>()
  for i in 0..rng.between(4, 24) {
    action = draw_action(edit rng, own, words)
    paths: List<Int> = if has_branches and rng.chance(0.4) { [rng.below(2)] } else { [0, 1] }
    if not paths.all(path => worlds[path].may(action)) { continue }

    var next = copy worlds
    for path in paths { next[path].run(action) }
    traced = next[0].traced.intersection(next[1].traced)
    for edit world in next { world.traced = traced }
    if not are_within_limits(next) { continue }

    worlds = next
    code = code_of(action, own)
    lines.push(if paths.size == 1 { on_path(paths[0], code, ".a{i}") } else { code })
  }

  route = pick(edit rng, Route.all)
  restores = worlds.map(world => code_of(world.restore(route), own))
  if restores[0] == restores[1] { return (lines + [restores[0]]).join(" / ") }
  for path, code in restores { lines.push(on_path(path, code, ".b{path}")) }
  lines.join(" / ")
}

// The start traps if the function has broken the convention, which fails the test.
fn generate(edit rng: Rng) -> Text {
  own = pick(edit rng, [Register.lr, :s0, :fp])
  is_sized = rng.chance(0.5)
  (save_lr, restore_lr) = if own is :lr { ("", "") } else { ("push lr", "pop lr") }
  callees = List.filled_by(word_count, at => "spoil{at}: {access("store", :r7, at, :sp)} / ret")
  """
    start: set s0, 7 / set fp, 8 / set r7, 9 / set r6, {rng.below(2)} / call f
    set r0, 7 / bne s0, r0, .broken / set r0, 8 / bne fp, r0, .broken / halt / .broken: trap
    f: {save_lr} / push s1 / push s2 / push s3 / move s1, sp / addi sp, sp, -{4 * word_count}
    {if is_sized { "sub sp, sp, r5" } else { "" }} / {shuffle(edit rng, own, is_sized)}
    move sp, s1 / pop s3 / pop s2 / pop s1 / {restore_lr} / {pick(edit rng, ["ret", "ret", "halt"])}
    {callees.join("\n")}
    """
}

test "nothing is false, wherever a function keeps its caller's value" (seed: u32, detail: Detail) {
  var rng = random.new(seed)
  for _ in 0..10 {
    step_through(generate(edit rng), detail, check_nothing_is_false)
  }
}
