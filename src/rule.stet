// A rule says how to find the caller's frame, just before one instruction runs.
import ./machine { Register }

// The frame's base is what sp held when the function was entered. It's this register plus `offset`.
pub data Base { register: Register, offset: i32 }

// Why an instruction has no rule.
pub table Reason | description: Str {
  unreached      | "no path leads here"
  paths_disagree | "paths disagree about the frame"
  base_lost      | "no register is at a fixed distance from the frame"
  return_lost    | "the return address isn't in one known place"
}
