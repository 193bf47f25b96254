import ./emulator
import ./machine
import ./samples { backtrace_at, build, table_of }

fn dump_of(source: Str, steps: Size? = none) -> Dump {
  emulator.run(build(source), steps) else panic("it didn't crash")
}

// The dumps are named a, b and so on.
fn pile_of(sources: [Str], dumps: [Dump], limit: Limit? = none) -> Pile {
  var pile = Pile(limit)
  for i, source in sources { pile.add_table("table{i}", table_of(build(source))) }
  for i, crash in dumps { pile.add_dump([u8('a' + i)], crash) }
  pile
}

// As in "bc a", for a group of two and a group of one.
fn Pile.grouping(self) -> Text {
  @ranked_groups().map(group => group.dumps.map(path => path.utf8_lossy()).join("")).join(" ")
}

const recursion = "start: call f / f: push lr / call f"

test "larger groups come first, and ties go by their first dumps" {
  pile = pile_of([recursion], [1, 0, 9, 2, 5, 0, 7].map(steps => dump_of(recursion, steps)))
  expect pile.grouping() == "ceg bf a d"
  expect pile.ranked_groups()[0].first.frame_count == 6
  expect not pile.has_early_stop
}

test "another program or another cause makes another group" {
  (one, other) = ("start: trap", "start: trap / ret")
  dumps = [dump_of(one), dump_of(other), dump_of(one, 0), dump_of(one)]
  expect pile_of([one, other], dumps).grouping() == "ad b c"
}

test "a program's first table is used, and a dump that has none is skipped" {
  pile =
    pile_of(["start: ret", recursion, recursion], [dump_of("start: trap"), dump_of(recursion, 1)])
  expect pile.ranked_groups().map(group => group.table_path.utf8_lossy()) == ["table1"]
  expect pile.skipped_files() == [Skipped { path: "a".bytes, reason: "no table for its program" }]
}

const leaf = "start: call f / f: trap"

fn returning_to(address: u32) -> Dump {
  var crash = dump_of(leaf)
  crash.registers[Int(machine.Register.lr)] = address
  crash
}

test "a stop's address doesn't part a group, and a stop never joins a whole backtrace" {
  pile = pile_of([leaf], [u32(8), machine.exit_address, 12].map(returning_to))
  expect pile.grouping() == "ac b"
  expect pile.ranked_groups().map(group => group.first.ending)
    == [:stopped(:not_after_call(8)), :whole]
  expect pile.has_early_stop
}

test "a cut outline doesn't join one that ends there" {
  expect pile_of([leaf], [dump_of(leaf), returning_to(machine.exit_address)], 1).grouping() == "a b"
}

test "a stop beyond a cut counts, though its dump isn't the group's first" {
  source = "start: call f / f: push lr / call g / g: trap"
  pile = pile_of([source], [dump_of(source), Dump { ..dump_of(source), stack: [] }], 1)
  expect pile.grouping() == "ab" and pile.has_early_stop
}

fn words_of(stop: Stop) -> List<Text> {
  "{stop}".words().filter_map(word => if word.starts_with("0x") { none } else { Text(word) })
}

test "two stops are one ending just if their messages only differ in an address" (
  a: Stop,
  b: Stop,
) {
  crash = dump_of(leaf)
  [one, other] = [a, b].map(
    stop => signature(crash.program, crash.cause, Outline(backtrace_at([4], stop), none))
  ) else panic("there are two")
  expect (one == other) == (words_of(a) == words_of(b))
}
