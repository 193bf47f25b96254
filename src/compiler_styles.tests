// Generates programs in the styles that compilers use, for every_step.tests. Each range that has to
// be unknown gets a label that names the reason, which stepping.tests reads.
import random { Rng }
import ./rule { Reason }
import ./stepping { saved_registers }

const function_count = 6

type Writer { rng: Rng, lines: List<Text> = [], cold: List<Text> = [], labels: Int = 0 }

// What a function's body may do.
type Room {
  number: Int,  // It only calls functions with higher numbers, or uses up r6, so the program ends.
  may_call: Bool,
  may_move_sp: Bool,  // By an amount that depends on the path.
  writable: List<Text>,
  restores: Bool = false,  // Every return that it leads to plainly restores the registers.
}

fn Writer.add(edit self, line: Str) { @lines.push(line) }

fn Writer.label(edit self) -> Text {
  @labels += 1
  ".l{@labels}"
}

// r7 is a random number generator that the whole program shares. This leaves 0 to 3 in r0.
const roll = "set r0, 75 / mul r7, r7, r0 / addi r7, r7, 74 / set r0, 1024 / div r0, r7, r0 / set r1, 3 / and r0, r0, r1"

fn Writer.maybe_jump(edit self, label: Str) { @add("{roll} / set r1, 2 / blt r0, r1, {label}") }

fn Writer.body(edit self, room: Room, depth: Int) {
  for _ in 0..@rng.between(1, 3) { @statement(room, depth) }
}

fn Writer.statement(edit self, room: Room, depth: Int) {
  callee = "f{@rng.between(room.number + 1, function_count)}"
  (first, second) = (@label(), @label())
  match @rng.below(if depth == 0 { 4 } else { 18 }) {
    0 | 1 if room.may_call => @add("call {callee}")
    2 if room.may_call => @add("addr r2, {callee} / callr r2")
    4 => {
      @add("push r7")
      @body(Room { ..room, may_move_sp: false }, depth - 1)
      @add("pop r2")
    }
    5 => {
      @maybe_jump(first)
      @body(room, depth - 1)
      @add("{first}:")
    }
    6 => {
      @add("{first}:")
      @body(room, depth - 1)
      @maybe_jump(first)
    }
    7 => {
      @add("{roll} / switch r0, 2 / jump {first} / jump {second}")
      @body(room, depth - 1)
      @add("{first}:")
      @body(room, depth - 1)
      @add("{second}:")
    }
    8 if room.may_move_sp => @add("{roll} / set r1, 4 / mul r0, r0, r1 / sub sp, sp, r0")
    9 if room.may_move_sp => {
      @maybe_jump(first)
      @cold.push("{first}: push r7 / jump {second}")
      @add("{second}:")
    }
    10 if room.may_move_sp => @add(
      "{roll} / move r1, r0 / set r2, 0 / {first}: push r0 / addi r0, r0, -1 / bge r0, r2, {first} /"
        + "{second}: pop r0 / addi r1, r1, -1 / bge r1, r2, {second}"
    )
    11 if room.may_call => {
      @add("bne r7, r7, {first}")
      @cold.push("{first}: call die")
    }
    12 if room.may_move_sp => @add("set r0, -{8 << @rng.below(4)} / and sp, sp, r0")
    13 if room.may_call => @add(
      "set r0, 0 / beq r6, r0, {first} / addi r6, r6, -1 / call f{@rng.between(0, room.number)} / {first}:"
    )
    14 | 15 => @lend_word(room)
    16 | 17 if room.restores => @load_item(room)
    else => @add("move {@rng.choice(room.writable) else "r3"}, r7")
  }
}

// Overwrites a word through an address that the analysis doesn't follow.
fn scribble(offset: Int) -> Text { "or r1, sp, sp / store r7, [r1+{offset}]" }

// Makes an argument or a local that begins as a copy of any saved register, and is then changed.
fn Writer.lend_word(edit self, room: Room) {
  @add("push {saved_registers[@rng.below(saved_registers.size)].name}")
  @add(if room.may_call and @rng.chance(0.5) { "call change_argument" } else { scribble(0) })
  @add("pop {@rng.choice(room.writable + ["r2"]) else "r2"}")
}

// Loads a register that the function has saved, as from an array or through a pointer.
fn Writer.load_item(edit self, room: Room) {
  register = @rng.choice(room.writable) else "r3"
  @add("push r7 / or r1, sp, sp / load {register}, [{if @rng.chance(0.5) { "r1" } else { "sp" }}]")
  @add("pop r2")
}

type Style =
  | leaf
  | pushes
  | stores
  | sized_by_scratch  // Like `stores`, but the size is worked out in a register each time.
  | sized_by_saved    // It makes room for locals, and keeps their size in a saved register.
  | return_in_register
  | frame_register
  | aligned  // It has a frame register, and rounds sp down.

fn Writer.function(edit self, number: Int, mix: Mix) {
  style = Style.all[@rng.below(Style.all.size)]
  saved = @rng.sample(saved_registers, @rng.between(1, 4)).map(register => Text(register.name))
  special = saved[0]
  var to_save = saved + if style is :leaf | :return_in_register { [] } else { ["lr"] }
  @rng.shuffle(edit to_save)

  // Some functions leave before they set up their frame.
  @add("f{number}:")
  if @rng.chance(0.3) { @maybe_jump(".leave") }

  words = to_save.size + 2
  size_in_r3 = "set r3, {words} / set r4, 4 / mul r3, r3, r4"
  uses_stores = style is :stores | :sized_by_scratch
  has_frame_register = style is :frame_register | :aligned
  if uses_stores {
    @add(
      if style is :stores { "addi sp, sp, -{4 * words}" } else { "{size_in_r3} / sub sp, sp, r3" }
    )
    for i, name in to_save { @add("store {name}, [sp+{4 * i + 4}]") }
  } else {
    for name in to_save { @add("push {name}") }
  }

  if style is :return_in_register { @add("move {special}, lr") }
  if style is :sized_by_saved { @add("set {special}, -{4 * words} / add sp, {special}, sp") }
  if has_frame_register { @add("addi {special}, sp, 8") }
  if style is :aligned { @add("set r0, -32 / and sp, sp, r0") }
  room = Room {
    number,
    may_call: style is not :leaf,
    may_move_sp: has_frame_register,
    writable: copy saved[1..],
    restores: mix is :plain,  // In the others, it may jump to a function that doesn't.
  }

  @body(room, 2)
  if style is :return_in_register { @add("move lr, {special}") }
  if style is :sized_by_saved { @add("sub sp, sp, {special}") }
  if has_frame_register { @add("addi sp, {special}, -8") }

  if uses_stores {
    for i, name in to_save {
      @add("load {name}, [sp+{4 * i + 4}]")
      if name != "lr" and @rng.chance(0.3) { @add(scribble(4 * i + 4)) }
    }

    @add(
      if style is :stores { "addi sp, sp, {4 * words}" } else { "{size_in_r3} / add sp, sp, r3" }
    )
  } else {
    for name in reverse to_save { @add("pop {name}") }
  }

  @add(if @rng.chance(0.3) { ".leave: jump f{number + 1}" } else { ".leave: ret" })
  @lines.append(replace(edit @cold, []))
}

// A function that calls others from an unknown range, though it keeps the calling convention. The
// range is all of its code from the label that names the reason.
fn Writer.function_with_unknown_range(edit self, number: Int, reason: Reason) {
  @add("f{number}: push lr / push s0 / push s1")
  if @rng.chance(0.3) { @add("call f{number + 1}") }
  if reason is :paths_disagree {
    @add("{roll} / move s0, r0 / set r1, 2 / blt s0, r1, paths_disagree{number} / push r7")
  } else {
    @add("move r3, sp / set r0, -16 / and sp, sp, r0 / push r3 / set r3, 0")
  }

  @add("{reason.name}{number}: call f{number + 1}")
  @body(Room { number, may_call: true, may_move_sp: false, writable: ["s1"] }, 1)
  @add(
    if reason is :paths_disagree { "set r1, 2 / blt s0, r1, .a / pop r2 / .a:" } else { "pop sp" }
  )
  @add("pop s1 / pop s0 / pop lr / ret")
  @lines.append(replace(edit @cold, []))
}

// A function that restores its registers while sp is at no fixed distance from its frame, and then
// uses their words for something else.
fn Writer.reusing_function(edit self, number: Int) {
  var to_save: List<Text> = ["lr", "s0", "s1"]
  @rng.shuffle(edit to_save)
  @add("f{number}: push fp / move fp, sp")
  for name in to_save { @add("push {name}") }

  (make_room, free_room) = match @rng.below(3) {
    0 => ("add s0, s0, s0 / add s0, s0, s0 / sub sp, sp, s0", "add sp, sp, s0")
    1 => ("set r1, 2 / blt s0, r1, .a / push r7 / .a:", "set r1, 2 / blt s0, r1, .b / pop r2 / .b:")
    else => ("move s0, sp / or s0, s0, s0 / set r0, -16 / and sp, sp, r0", "move sp, s0")
  }

  @add("{roll} / move s0, r0 / {make_room} / call f{number + 1}")
  @body(Room { number, may_call: true, may_move_sp: false, writable: ["s1"] }, 1)
  @add(free_room)

  by_pops = @rng.chance(0.5)
  for i, name in reverse to_save {
    word = if @rng.chance(0.5) { "[fp-{4 * i + 4}]" } else { "[sp+{8 - 4 * i}]" }
    @add(if by_pops { "pop {name}" } else { "load {name}, {word}" })
  }

  if not by_pops { @add("addi sp, sp, 12") }
  @add("push r7 / push r7 / push r7 / move sp, fp / pop fp / ret")
  @lines.append(replace(edit @cold, []))
}

// Sets up the stack as start-up code might, and makes the program's first calls. With unknown
// ranges, its paths may disagree from the label that says so.
fn Writer.start_up(edit self, has_unknown_ranges: Bool) {
  if has_unknown_ranges and @rng.chance(0.2) {
    @add("{roll} / set r1, 2 / blt r0, r1, paths_disagree99 / push r7 / paths_disagree99:")
    @add("call f0 / set r0, -16 / and sp, sp, r0 / call f1 / halt")
    return
  }

  if @rng.chance(0.2) { @add("move fp, sp") }
  @add(match @rng.below(6) {
    0 => "push r0 / set r0, -{8 << @rng.below(4)} / and sp, sp, r0"
    1 => "{roll} / set r1, 4 / mul r0, r0, r1 / sub sp, sp, r0"
    2 => "addi r0, sp, -64 / push r0 / set r0, 0 / pop sp"
    3 => "set r0, -32768 / set r1, 65536 / mul r0, r0, r1 / addi sp, r0, -256"
    4 => "move r1, sp / set r0, -16 / and sp, r1, r0"
    else => "push r0"
  })

  @add("call f0 / call f1 / call f2 / halt")
}

pub type Mix =
  | plain
  | with_unknown_ranges
  | with_reuse  // Some functions are a `reusing_function`.

// With unknown ranges, the last function always has one: it calls nothing, and pushes a word on one
// path only, with no frame register.
pub fn generate(seed: u32, mix: Mix) -> Text {
  has_unknown_ranges = mix is :with_unknown_ranges
  var writer = Writer { rng: random.new(seed) }
  writer.add("change_argument: store r7, [sp] / ret")
  writer.add("die: trap / start: set r6, 2 / set r7, {seed % 1000}")
  for i, register in saved_registers { writer.add("set {register.name}, {100 + i}") }
  writer.start_up(has_unknown_ranges)
  for number in 0..function_count {
    match writer.rng.below(8) {
      0 if has_unknown_ranges => writer.function_with_unknown_range(number, :paths_disagree)
      1 if has_unknown_ranges => writer.function_with_unknown_range(number, :base_lost)
      0..=2 if mix is :with_reuse => writer.reusing_function(number)
      else => writer.function(number, mix)
    }
  }

  writer.add("f{function_count}: {roll} / set r1, 2")
  if has_unknown_ranges {
    writer.add(
      "blt r0, r1, paths_disagree / push r7 / paths_disagree: blt r0, r1, .b / pop r2 / .b:"
    )
  }

  writer.add("ret")
  writer.lines.join("\n")
}
