// Generates programs in the styles that compilers use, and stops them before every instruction that
// they run. Each backtrace is compared with a record of the calls that were really made.
import random { Rng }
import ./backtrace
import ./derive
import ./emulator { Emulator }
import ./machine { Register }
import ./samples { build }
import ./unwind_table

const function_count = 6
const saved_registers: [Register; 6] = [:s0, :s1, :s2, :s3, :s4, :fp]

type Writer { rng: Rng, lines: List<Text> = [], cold: List<Text> = [], labels: Int = 0 }

// What a function's body may do.
type Room {
  number: Int,  // It only calls functions with higher numbers, or uses up r6, so the program ends.
  may_call: Bool,
  may_move_sp: Bool,  // By an amount that depends on the path.
  writable: List<Text>,
}

fn Writer.add(edit self, line: Str) { @lines.push(line) }

fn Writer.label(edit self) -> Text {
  @labels += 1
  ".l{@labels}"
}

// r7 is a random number generator that the whole program shares. This leaves 0 to 3 in r0.
const roll = "set r0, 75 / mul r7, r7, r0 / addi r7, r7, 74 / set r0, 1024 / div r0, r7, r0 / set r1, 3 / and r0, r0, r1"

fn Writer.maybe_jump(edit self, label: Str) { @add("{roll} / set r1, 2 / blt r0, r1, {label}") }

fn Writer.body(edit self, room: Room, depth: Int) {
  for _ in 0..@rng.between(1, 3) { @statement(room, depth) }
}

fn Writer.statement(edit self, room: Room, depth: Int) {
  callee = "f{@rng.between(room.number + 1, function_count)}"
  (first, second) = (@label(), @label())
  match @rng.below(if depth == 0 { 4 } else { 14 }) {
    0 | 1 if room.may_call => @add("call {callee}")
    2 if room.may_call => @add("addr r2, {callee} / callr r2")
    4 => {
      @add("push r7")
      @body(Room { ..room, may_move_sp: false }, depth - 1)
      @add("pop r2")
    }
    5 => {
      @maybe_jump(first)
      @body(room, depth - 1)
      @add("{first}:")
    }
    6 => {
      @add("{first}:")
      @body(room, depth - 1)
      @maybe_jump(first)
    }
    7 => {
      @add("{roll} / switch r0, 2 / jump {first} / jump {second}")
      @body(room, depth - 1)
      @add("{first}:")
      @body(room, depth - 1)
      @add("{second}:")
    }
    8 if room.may_move_sp => @add("{roll} / set r1, 4 / mul r0, r0, r1 / sub sp, sp, r0")
    9 if room.may_move_sp => {
      @maybe_jump(first)
      @cold.push("{first}: push r7 / jump {second}")
      @add("{second}:")
    }
    10 if room.may_move_sp => @add(
      "{roll} / move r1, r0 / set r2, 0 / {first}: push r0 / addi r0, r0, -1 / bge r0, r2, {first} /"
        + "{second}: pop r0 / addi r1, r1, -1 / bge r1, r2, {second}"
    )
    11 if room.may_call => {
      @add("bne r7, r7, {first}")
      @cold.push("{first}: call die")
    }
    12 if room.may_move_sp => @add("set r0, -{8 << @rng.below(4)} / and sp, sp, r0")
    13 if room.may_call => @add(
      "set r0, 0 / beq r6, r0, {first} / addi r6, r6, -1 / call f{@rng.between(0, room.number)} / {first}:"
    )
    else => @add("move {@rng.choice(room.writable) else "r3"}, r7")
  }
}

type Style =
  | leaf
  | pushes
  | stores
  | sized_by_scratch  // Like `stores`, but the size is worked out in a register each time.
  | sized_by_saved    // It makes room for locals, and keeps their size in a saved register.
  | return_in_register
  | frame_register
  | aligned  // It has a frame register, and rounds sp down.

fn Writer.function(edit self, number: Int) {
  style = Style.all[@rng.below(Style.all.size)]
  saved = @rng.sample(saved_registers, @rng.between(1, 4)).map(register => Text(register.name))
  special = saved[0]
  var to_save = saved + if style is :leaf | :return_in_register { [] } else { ["lr"] }
  @rng.shuffle(edit to_save)

  // Some functions leave before they set up their frame.
  @add("f{number}:")
  if @rng.chance(0.3) { @maybe_jump(".leave") }

  words = to_save.size + 2
  size_in_r3 = "set r3, {words} / set r4, 4 / mul r3, r3, r4"
  uses_stores = style is :stores | :sized_by_scratch
  has_frame_register = style is :frame_register | :aligned
  if uses_stores {
    @add(
      if style is :stores { "addi sp, sp, -{4 * words}" } else { "{size_in_r3} / sub sp, sp, r3" }
    )
    for i, name in to_save { @add("store {name}, [sp+{4 * i + 4}]") }
  } else {
    for name in to_save { @add("push {name}") }
  }

  if style is :return_in_register { @add("move {special}, lr") }
  if style is :sized_by_saved { @add("set {special}, -{4 * words} / add sp, {special}, sp") }
  if has_frame_register { @add("addi {special}, sp, 8") }
  if style is :aligned { @add("set r0, -32 / and sp, sp, r0") }
  room = Room {
    number,
    may_call: style is not :leaf,
    may_move_sp: has_frame_register,
    writable: copy saved[1..],
  }

  @body(room, 2)
  if style is :return_in_register { @add("move lr, {special}") }
  if style is :sized_by_saved { @add("sub sp, sp, {special}") }
  if has_frame_register { @add("addi sp, {special}, -8") }

  if uses_stores {
    for i, name in to_save { @add("load {name}, [sp+{4 * i + 4}]") }
    @add(
      if style is :stores { "addi sp, sp, {4 * words}" } else { "{size_in_r3} / add sp, sp, r3" }
    )
  } else {
    for name in reverse to_save { @add("pop {name}") }
  }

  @add(if @rng.chance(0.3) { ".leave: jump f{number + 1}" } else { ".leave: ret" })
  @lines.append(replace(edit @cold, []))
}

// The last function pushes a word on one path only, with no frame register, if `has_dispute`. Its
// last three instructions, which end the program's code, are the only ones after the paths meet.
fn generate(seed: u32, has_dispute: Bool) -> Text {
  var writer = Writer { rng: random.new(seed) }
  writer.add("die: trap / start: set r6, 2 / set r7, {seed % 1000}")
  for i, register in saved_registers { writer.add("set {register.name}, {100 + i}") }
  writer.add("call f0 / call f1 / call f2 / halt")
  for number in 0..function_count { writer.function(number) }

  writer.add("f{function_count}: {roll} / set r1, 2")
  if has_dispute {
    writer.add("blt r0, r1, .a / push r7 / .a: blt r0, r1, .b / pop r2 / .b:")
  }

  writer.add("ret")
  writer.lines.join("\n")
}

// A caller's registers, as they were when it made its call.
type Caller { address: u32, registers: [u32; machine.register_count] }

const max_steps = 600

test "at every instruction, the backtrace is the real chain of calls" (
  seed: u32,
  has_dispute: Bool,
) {
  program = build(generate(seed, has_dispute))
  packed = unwind_table.from_file(unwind_table.pack(derive.derive(program)).to_file())
  var running = Emulator(program), callers = List<Caller>()
  for _ in 0..max_steps {
    at = (Int(running.pc) - machine.code_start) / 4
    found = backtrace.walk(packed, running.dump(:out_of_steps))
    expect found.calls[0].address == running.pc
    if has_dispute and at >= program.size() - 3 {
      expect found.calls.size == 1 and found.stop == :unknown(:paths_disagree)
    } else {
      expect found.stop is none and found.calls.size == callers.size + 1
      for depth, real in callers.reversed() {
        call = found.calls[depth + 1]
        expect call.address == real.address and call.sp == real.registers[Int(Register.sp)]
        expect saved_registers.all(register => call.get(register) == real.registers[Int(register)])
      }
    }

    if program.code[at].is_call() {
      callers.push(Caller { address: running.pc, registers: running.registers })
    }

    if program.code[at] is :ret { callers.pop() }
    running.step() catch stop {
      expect stop == :ended
      return
    }
  }
}
