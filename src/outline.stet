// A backtrace without its repeats, so that a recursion looks the same however deep it went.
import ./backtrace { Activation, Backtrace, Stop }

// A frame whose address no earlier frame has. `depth` is its number in the whole backtrace.
pub data Entry { depth: Size, address: u32 }

pub type Ending = whole | stopped(Stop) | cut

// `frame_count` includes the frames that were left out.
pub data Outline { entries: List<Entry>, frame_count: Size, ending: Ending }

pub type Limit = Int where it >= 1, "has to be at least 1"

pub fn Outline.new(found: Backtrace, limit: Limit?) -> Outline {
  spec uncut = new_depths(found.calls)
  spec kept = min(uncut.size, limit else uncut.size)
  claim result.entries.map(entry => entry.depth) == uncut[..kept]
  claim are_frames_of(result.entries, found.calls) and result.frame_count == found.calls.size
  claim (result.ending is :cut) == (kept < uncut.size)
  claim if result.ending is :stopped(stop) { found.stop == stop }

  // It only looks whole if the backtrace is, and it shows every address that's in that.
  claim if result.ending is :whole {
    found.stop is none and has_every_address(result.entries, found.calls)
  }

  var entries = first_visits(found.calls)
  var ending = if found.stop is some(stop) { Ending.stopped(stop) } else { :whole }
  if limit is some(most) and entries.size > most {
    entries.truncate(most)
    ending = :cut
  }

  Outline { entries, frame_count: found.calls.size, ending }
}

fn first_visits(calls: [Activation]) -> List<Entry> {
  claim result.map(entry => entry.depth) == new_depths(calls)
  claim are_frames_of(result, calls) and has_every_address(result, calls)

  var seen = Set<u32>(), entries = List<Entry>()
  for depth, call in calls {
    invariant every address: u32 {
      seen.has(address) == any before in 0..depth { calls[before].address == address }
    }

    invariant entries.map(entry => entry.depth)
      == range_list(0, depth).filter(at => is_new(calls, at))
    invariant are_frames_of(entries, calls) and has_every_address(entries, calls[..depth])

    if seen.add(call.address) { entries.push(Entry { depth, address: call.address }) }
  }

  entries
}

// The numbers of the frames whose address hasn't come before.
spec fn new_depths(calls: [Activation]) -> List<Int> {
  range_list(0, calls.size).filter(at => is_new(calls, at))
}

spec fn is_new(calls: [Activation], depth: Int) -> Bool {
  0 <= depth < calls.size
    and every before in 0..depth { calls[before].address != calls[depth].address }
}

spec fn are_frames_of(entries: [Entry], calls: [Activation]) -> Bool {
  every entry in entries {
    entry.depth < calls.size and calls[entry.depth].address == entry.address
  }
}

spec fn has_every_address(entries: [Entry], calls: [Activation]) -> Bool {
  every call in calls {
    any entry in entries { entry.address == call.address }
  }
}
