// A backtrace without its repeats, so that a recursion looks the same however deep it went.
import ./backtrace { Activation, Backtrace, Stop }

// A frame whose address no earlier frame has. `depth` is its number in the whole backtrace.
pub data Entry { depth: Size, address: u32 }

pub type Ending = whole | stopped(Stop) | cut

// `frame_count` includes the frames that were left out.
pub data Outline { entries: List<Entry>, frame_count: Size, ending: Ending }

pub type Limit = Int where it >= 1, "has to be at least 1"

pub fn Outline.new(found: Backtrace, limit: Limit?) -> Outline {
  var entries = first_visits(found.calls)
  var ending = if found.stop is some(stop) { Ending.stopped(stop) } else { :whole }
  if limit is some(most) and entries.size > most {
    entries.truncate(most)
    ending = :cut
  }

  Outline { entries, frame_count: found.calls.size, ending }
}

fn first_visits(calls: [Activation]) -> List<Entry> {
  var seen = Set<u32>(), entries = List<Entry>()
  for depth, call in calls {
    if seen.add(call.address) { entries.push(Entry { depth, address: call.address }) }
  }

  entries
}
