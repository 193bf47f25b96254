// Sets of registers. A *kept* register is one whose value on entry is worth finding.
import ./machine { Register }
import ./rule { kept_count, kept_registers }

// An index into kept_registers.
pub type Kept = u8 where it < kept_count

// A set of registers, with a bit for each.
pub type Registers = u16

pub const all_registers: Registers = 0xffff
pub const outlasts_calls: Registers = ~u16(machine.volatile_registers.sum(bit))

pub fn bit(register: Register) -> Registers { u16(1) << Int(register) }
pub fn own_bit(kept: Kept) -> Registers { bit(kept_registers[kept]) }
