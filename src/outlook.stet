// What lies ahead of an instruction. That depends on the copies at each `ret`, which depend on it
// in turn. So the code is first studied with a hopeful outlook, and again only if that was wrong
// somewhere that it mattered.
import ./bodies { Bodies }
import ./flow { Flow }
import ./machine { Position }
import ./register_sets { Registers, all_registers }

// A register is *restored* if the instruction can lead to a `ret`, and the register is known to be
// in place at every `ret` of its body.
pub data Outlook { can_return: Bool, restored: Registers }

pub const hopeful = Outlook { can_return: true, restored: all_registers }

// An instruction where these registers are unlisted, so it matters whether they're restored.
type Reliance { at: Position, unlisted: Registers }

// A `ret` where these registers aren't known to be in place.
type Shortfall { at: Position, out_of_place: Registers }

// What a study has seen that bears on the outlook.
pub type Evidence { reliances: List<Reliance>, shortfalls: List<Shortfall> }

pub fn Evidence.new() -> Evidence { Evidence { reliances: [], shortfalls: [] } }

// Each list has at most one entry for each instruction before `end`.
pub spec fn Evidence.is_before(self, end: Int) -> Bool {
  @reliances.size <= end
    and @shortfalls.size <= end
    and (every reliance in @reliances { reliance.at < end })
    and every shortfall in @shortfalls { shortfall.at < end }
}

pub fn Evidence.note_unlisted(edit self, at: Position, unlisted: Registers) {
  if unlisted != 0 { @reliances.push(Reliance { at, unlisted }) }
}

pub fn Evidence.note_return(edit self, at: Position, out_of_place: Registers) {
  if out_of_place != 0 { @shortfalls.push(Shortfall { at, out_of_place }) }
}

// Returns whether the hopeful outlook was wrong somewhere that it was relied on. If so, `outlooks`
// now has each instruction's real one.
pub inline fn Evidence.correct(
  self,
  edit outlooks: [Outlook],
  paths: Flow,
  bodies: Bodies,
) -> Bool {
  if @reliances.is_empty() { return false }

  var unrestored = List.filled(outlooks.size, Registers(0))
  for shortfall in @shortfalls {
    unrestored[bodies.numbers[shortfall.at]] |= shortfall.out_of_place
  }

  for at, edit outlook in outlooks {
    outlook.can_return = paths.can_return(u32(at))
    outlook.restored = if outlook.can_return { ~unrestored[bodies.numbers[at]] } else { 0 }
  }

  @reliances.any(reliance => reliance.unlisted & ~outlooks[reliance.at].restored != 0)
}
