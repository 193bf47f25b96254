; `even` and `odd` call each other with no base case, until the stack overflows.
start:
  call even
  halt

even:
  push lr
  call odd

odd:
  push lr
  call even
