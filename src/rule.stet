// A rule says how to find the caller's frame, just before one instruction runs.
import ./machine { Register }

pub type Rule =
  | known(Frame)
  | outermost(Base?)  // The frame that the program started in. It has no caller, so needs no base.
  | unknown(Reason)

pub data Frame { base: Base, places: [Place; kept_count] }

// The registers whose values on entry are worth finding. For lr, that's the return address.
pub const kept_count = 7
pub const kept_registers: [Register; kept_count] = [:lr, :s0, :s1, :s2, :s3, :s4, :fp]
pub const return_address = 0

pub type Place =
  | in_register(Register)
  | on_stack(i32)  // At this offset from the frame's base.
  | lost

// The frame's base is what sp held when the function was entered. It's this register plus `offset`.
pub data Base { register: Register, offset: i32 }

// Why an instruction has no rule.
pub table Reason | description: Str {
  unreached      | "no path leads here"
  paths_disagree | "paths disagree about the frame"
  base_lost      | "no register is at a fixed distance from the frame"
  return_lost    | "the return address isn't in one known place"
}

// How much a table's rules say. Lean ones leave out s0 to s4.
pub type Detail = full | lean

pub fn Detail.leaves_out(self, register: Register) -> Bool {
  self is :lean and register is :s0 | :s1 | :s2 | :s3 | :s4
}

// Where a kept register is, if a rule's text or its bytes don't mention it. One that's left out may
// have been changed, so it counts as lost.
pub fn Detail.default_place(self, register: Register) -> Place {
  if @leaves_out(register) { :lost } else { :in_register(register) }
}

// The rule says nothing of where s0 to s4 are.
pub spec fn Rule.is_lean(self) -> Bool {
  if self is :known(frame) {
    every kept in 1..6 { frame.places[kept] is :lost }
  }
}

// It's lean, with the other's base, return address and fp. One that's outermost or unknown is the
// same as the other.
pub spec fn Rule.is_lean_form_of(self, full: Rule) -> Bool {
  :known(whole) = full else return self == full
  self is :known(frame)
    and @is_lean()
    and frame.base == whole.base
    and frame.places[0] == whole.places[0]
    and frame.places[6] == whole.places[6]
}

pub fn Rule.to_lean(self) -> Rule {
  claim result.is_lean_form_of(self)
  claim (result == self) == @is_lean()

  :known(frame) = self else return self
  var places = frame.places
  for kept, register in kept_registers {
    if Detail.lean.leaves_out(register) { places[kept] = :lost }
  }

  :known(Frame { base: frame.base, places })
}

pub Rule is Shown {
  fn text(self) -> Text { @describe(:full) }
}

// As in "base=sp+8 return=[base-4] s0=r2". A saved register in its default place isn't mentioned.
pub fn Rule.describe(self, detail: Detail) -> Text {
  match self {
    :known(frame) => frame_text(frame, detail)
    :outermost(some(base)) => "{base_text(base)} outermost"
    :outermost(none) => "outermost"
    :unknown(reason) => "unknown: {reason.description}"
  }
}

fn frame_text(frame: Frame, detail: Detail) -> Text {
  var text = "{base_text(frame.base)} return={place_text(frame.places[return_address])}"
  for kept, register in kept_registers {
    if kept != return_address and frame.places[kept] != detail.default_place(register) {
      text.add(" {register.name}={place_text(frame.places[kept])}")
    }
  }

  text
}

fn base_text(base: Base) -> Text { "base={base.register.name}{signed_text(base.offset)}" }

fn place_text(place: Place) -> Text {
  match place {
    :in_register(register) => register.name
    :on_stack(offset) => "[base{signed_text(offset)}]"
    :lost => "?"
  }
}

pub fn signed_text(offset: i32) -> Text {
  if offset < 0 { "{offset}" } else { "+{offset}" }
}
