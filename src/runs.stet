// A number for each instruction, stored once for each run of neighbors that have the same one.
//
// In a file, it's the set of positions where a run starts, and then the list of the runs' numbers.
import cursor { Cursor }
import ./envelope { BadFile }
import ./machine { CodeSize, Position }
import ./numbers
import ./positions { PositionSet }

pub type Runs { pub readonly starts: PositionSet, pub readonly numbers: List<u32> }

pub Runs is Equal

// The runs cover the code, and each has a number that's below the limit.
pub spec fn Runs.is_valid(self, code_size: Int, limit: Int) -> Bool {
  @starts.is_valid(code_size)
    and @starts.has_first()
    and numbers.are_below(@numbers, @starts.count(), limit)
}

pub fn Runs.new(all: [u32]) -> Runs {
  proved require 1 <= all.size <= machine.max_instructions
  claim every at: Position {
    if at < all.size { result.get(at) == all[at] }
  }

  claim every limit: Int {
    if numbers.are_below(all, all.size, limit) { result.is_valid(all.size, limit) }
  }

  claim every run in 1..result.numbers.size { result.numbers[run - 1] != result.numbers[run] }

  var starts = List<Position>(), kept = List<u32>()
  for at, number in all {
    // The runs so far are in order, which the next line needs.
    invariant positions.is_ascending(starts), every start in starts { start < at }

    // They give each instruction before this one its own number.
    invariant covers(starts, kept, all, at)

    if kept.last() != number {
      starts.push(u32(at))
      kept.push(number)
    }
  }

  runs = Runs { starts: PositionSet(starts, all.size), numbers: kept }

  // Searching the set of starts finds the same run that `covers` speaks of.
  prove every at: Position {
    if at < all.size { runs.get(at) == all[at] }
  } by {
    // The lemma gives the reason, though the prover can find it unaided.
    if at < all.size { finds_its_run(runs, starts, all, at) }
  }

  runs
}

// Whether the runs cover the code up to `end`, each with the number of every instruction in it.
spec fn covers(starts: [Position], kept: [u32], all: [u32], end: Int) -> Bool {
  starts.size == kept.size
    and end <= all.size
    and (end <= 0 or (starts.size > 0 and starts[0] == 0))
    and every run in 0..starts.size {
      every at in 0..end {
        if starts[run] <= at and (run + 1 == starts.size or at < starts[run + 1]) {
          all[at] == kept[run]
        }
      }
    }
}

proof fn finds_its_run(runs: Runs, starts: [Position], all: [u32], at: Position) {
  require at < all.size, runs.starts.represents(starts, all.size)
  require covers(starts, runs.numbers, all, all.size)
  claim runs.get(at) == all[at]

  // The run that's found is the last that starts at or before the instruction.
  positions.counts_exactly(runs.starts, starts, all.size, at)
}

pub fn Runs.get(self, at: Position) -> u32 { @numbers[@starts.count_through(at) - 1] }

pub fn Runs.write(self, limit: u32, edit output: List<u8>) {
  proved require any code_size: CodeSize { @starts.is_valid(code_size) }
  claim output == old output + @bytes(limit)

  @starts.write(edit output)
  numbers.write(@numbers, limit, edit output)
}

pub fn read_runs(edit input: Cursor, code_size: CodeSize, limit: u32) -> Runs {
  claim if succeeds { result.is_valid(code_size, limit) }
  claim every written: Runs {
    if written.is_valid(code_size, limit) and (old input.rest).starts_with(written.bytes(limit)) {
      succeeds and result == written and old input.rest == written.bytes(limit) + input.rest
    }
  }

  starts = positions.read_set(edit input, code_size)
  if not starts.has(0) { fail BadFile.damaged }
  Runs { starts, numbers: numbers.read_list(edit input, starts.size(), limit) }
}

pub spec fn Runs.bytes(self, limit: u32) -> List<u8> {
  @starts.bytes() + numbers.list_bytes(@numbers, limit)
}
