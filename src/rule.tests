import ./samples { lean_text }

test "a lean rule reads like the full one, without s0 to s4" (rule: Rule) {
  expect rule.to_lean().describe(:lean) == lean_text(rule)
}

test "a lean rule doesn't take s0 to s4 to be in place" {
  var places = [Place.lost; kept_count]
  for kept, register in kept_registers { places[kept] = :in_register(register) }
  untouched = Rule.known(Frame { base: Base { register: :sp, offset: 0 }, places })
  expect "{untouched.to_lean()}" == "base=sp+0 return=lr s0=? s1=? s2=? s3=? s4=?"
}
