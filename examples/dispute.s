; The two paths through `maybe_push` meet with different frames, and it has no frame register.
start:
  call maybe_push
  halt

maybe_push:
  push lr
  beq r0, r1, .joined
  push r0
.joined:
  call fail

fail:
  trap
