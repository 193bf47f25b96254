// Files that earlier versions wrote.
import codec
import server/scenarios { CommandResult, run_command, write_file }
import ./main { contents_of, make_table, refused, with_machine }
import ./main_lean { with_both_kinds }

pub fn from_hex(hex: Str) -> List<u8> { codec.from_hex(hex) else panic("it's in hexadecimal") }

// The first version wrote these files, for "start: call f / f: trap".
pub const first_version_table =
  "54524e5534cf5786948566120200000003000000001f002f0000020000010100000102db7d7f5b"

const first_version = [
  ("old.program", "54524e50000000000200000001000024000000380f9b9d6b"),
  ("old.table", first_version_table),
  (
    "old.dump",
    "54524e4434cf5786948566120004000100000000000000000000000000000000"
      + "0000000000000000000000000000000000040001000000000000000000000000"
      + "0000000000000000000000000000000080000000001d5cac2d",
  ),
]

test "an old table has to be derived again, and the other old files still open" with scenarios {
  with_machine(() => {
    for (name, hex) in first_version { write_file(name, from_hex(hex)) }

    write_file("old.names", "0x00010000 start\n0x00010004 f\n")
    for command in ["trace old.table old.dump", "show old.table", "lookup old.table 0x10000"] {
      expect run_command(command)
        == refused("old.table: an older version wrote this table, so derive it again")
    }

    expect run_command("list old.table") == refused("old.table: it isn't a Tern program")
    make_table("old", "old.table")
    expect run_command("trace old.table old.dump --names old.names")
      == CommandResult { stdout: "trap at 0x00010004\n#0  0x00010004  f\n#1  0x00010000  start\n" }
  })
}

// The last version that had no lean tables wrote this for `with_both_kinds`'s program. Some
// programs have got other rules since, but this one hasn't, so only a change of format can change
// its bytes.
const earlier_full_table =
  "545255324dc973a7da0c9ab31e00000011000000001f002f00002f0801182f1001182f1801182f18"
    + "4118282f18431820282e18431820282f100318202f20002f2002302f204230282f20431830282f20"
    + "4118282f2001182f000410030000091a020f1b040000020f1b00020f1b0000170000020304050607"
    + "090b0c0d0e101314151718191a1b1c1d0102030405060708070903020a0b0c0d0e0f020d021000a3"
    + "0672ad"

test "a full table has the format that it had before there were lean ones" with scenarios {
  with_both_kinds(() => {
    expect from_hex(earlier_full_table) == contents_of("full.table")
    expect run_command("lookup full.table 0x10024").stdout
      == "base=fp+12 return=[base-4] s0=[base-8] fp=[base-12]\n"
  })
}
