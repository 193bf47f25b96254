import arrays
import ./samples { lean_text }

test "a lean rule reads like the full one, without s0 to s4" (rule: Rule) {
  expect rule.to_lean().describe(:lean) == lean_text(rule)
}

test "a lean rule doesn't take s0 to s4 to be in place" {
  base = Base { register: :sp, offset: 0 }
  untouched =
    Rule.known(Frame { base, places: arrays.map(kept_registers, r => Place.in_register(r)) })
  expect "{untouched.to_lean()}" == "base=sp+0 return=lr s0=? s1=? s2=? s3=? s4=?"
}
