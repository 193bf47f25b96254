# The Tern machine
Tern is an invented 32-bit processor. Every instruction is one little-endian word.

## Registers and memory
| Registers | Use |
|-|-|
| `r0` to `r7` | Scratch. A call may change them |
| `lr` | A call puts the return address here |
| `s0` to `s4`, `fp` | Saved. A call leaves them as they were. `fp` is the usual frame register, but any can be one |
| `sp` | The stack pointer. The stack grows down |

Code starts at 0x00010000, holds up to 4,194,304 instructions, and can't be read or written as data. The only other memory is the stack, which is the 1 MiB below 0x80000000. It's read and written in aligned words. A program starts with `sp` at the top of the stack, 0xe0f0e0f0 in `lr`, and 0 everywhere else.

## Instructions
From the top, a word has an opcode (6 bits), the registers A and B (4 bits each, numbered in the order above), and a signed number N (18 bits). The register C is the low 4 bits of N. A target T is an instruction's position, counted from 0, and takes the 22 bits of B and N. Unused bits are 0.

| Opcode | Instruction | What it does |
|-|-|-|
| 1 | `set A, N` | A = N |
| 2 | `addi A, B, N` | A = B + N. `move A, B` is the same with an N of 0 |
| 3, 4 | `load A, [B+N]`, `store A, [B+N]` | Reads or writes a word |
| 5 | `push A` | Writes A below `sp`, and lowers `sp` by 4 |
| 6 | `pop A` | Reads the word at `sp`, raises `sp` by 4, and puts the word in A |
| 7 | `jump T` | Goes to T |
| 8 | `switch A, N` | Has to be followed by N `jump`s. Takes the Ath of them, counting from 0, or goes past them all if there's no such one |
| 9, 10 | `call T`, `callr A` | Puts the next instruction's address in `lr`, and goes to T or to the address in A |
| 11 | `addr A, T` | A = the address of the function at T |
| 12 | `ret` | Goes to the address in `lr`. If that's 0xe0f0e0f0, the program ends |
| 13, 14 | `halt`, `trap` | Ends the program, or crashes it |
| 16 to 22 | `add`, `sub`, `mul`, `div`, `and`, `or`, `xor` `A, B, C` | Arithmetic, which wraps. `div` is signed, and crashes if C is 0 |
| 24 to 27 | `beq`, `bne`, `blt`, `bge` `A, B, label` | Goes N instructions from this one if A is equal to, not equal to, less than or at least B, as signed numbers |

Any other word is illegal, and so is one whose target is outside the code. An instruction that crashes changes nothing, so a call through a null pointer crashes in the caller.

## Assembly
A line has one instruction, and `;` begins a comment. `name:` is a label, and one that begins with a dot is local to the last one that doesn't. The program starts at the label `start`. Numbers are decimal, or hexadecimal after `0x`, and `word N` puts any word in the code.

## The calling convention
The tables take these for granted, and work out all the rest from the code.
- A function is entered by `call`, by `callr` with an address that came from `addr`, or by a jump.
- `ret` goes back to the caller, with `sp` and the saved registers as they were on entry.
- A function saves registers in its own frame, at or above `sp`. Whatever is below `sp` may be overwritten.
- A saved word isn't overwritten by a callee, or through an address that isn't at a fixed distance from the frame, such as an array's item, or `sp` after it has moved by a varying amount. A word is saved until its register is loaded from it for the last time.
