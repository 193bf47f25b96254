; A report divides by zero, three calls down. Each function builds its frame in a different way.
start:
  call main
  halt

main:                   ; pushes what it saves
  push lr
  push s0
  set s0, 42
  set r0, 24
  call report
  pop s0
  pop lr
  ret

report:                 ; makes room for r0 bytes, so only fp knows where its frame is
  push lr
  push fp
  move fp, sp
  sub sp, sp, r0
  call average
  move sp, fp
  pop fp
  pop lr
  ret

average:                ; crashes with its frame half built
  addi sp, sp, -12
  store s0, [sp+4]
  set s0, 0
  div r0, r0, s0
  store lr, [sp+8]
  load s0, [sp+4]
  addi sp, sp, 12
  ret
