// What the four kinds of file share. Each has four bytes that say which kind it is, then its
// contents, and then a CRC-32 of all that. Numbers are little-endian.
import crc
import cursor { Cursor }

pub table Kind | magic: Str | noun: Str {
  program      | "TRNP"     | "program"
  dump         | "TRND"     | "crash dump"
  unwind_table | "TRU2"     | "unwind table"
  lean_table   | "TRUL"     | "lean unwind table"
}

pub type BadFile = not_a(Kind) | damaged | outdated

pub BadFile is Shown {
  fn text(self) -> Text {
    match self {
      :not_a(kind) => "it isn't a Tern {kind.noun}"
      :damaged => "it's damaged or incomplete"
      :outdated => "an older version wrote this table, so derive it again"
    }
  }
}

// Tables began with this before they said what each call calls.
const outdated_table_magic = "TRNU"

pub const magic_size = 4
const checksum_size = 4

// The kind that a file says it is, by its first bytes. It may still be damaged or outdated.
pub fn kind_of(start: [u8]) -> Kind? {
  if start.starts_with(outdated_table_magic) { return :unwind_table }
  Kind.all.first_where(kind => start.starts_with(kind.magic))
}

pub fn seal(kind: Kind, contents: [u8]) -> List<u8> {
  claim is_sealed(result, kind, contents)

  var file = copy kind.magic.bytes
  file.extend(contents)
  file.put_le32(crc.crc32(0, file))
  file
}

// Has `parse` read the file's contents, all of which it has to use.
pub fn open<T>(
  kind: Kind,
  file: [u8],
  parse: fn(edit Cursor) -> T fails BadFile | cursor.Error,
) -> T fails BadFile {
  var input = cursor.new(unseal(kind, file))
  value = parse(edit input) catch _ { fail :damaged }
  if not input.is_at_end() { fail :damaged }
  value
}

fn unseal(kind: Kind, file: [u8]) -> [u8] fails BadFile {
  // A file is opened just if it's of that kind and its checksum is right.
  claim if succeeds { is_sealed(file, kind, result) }
  claim every contents: List<u8> {
    if is_sealed(file, kind, contents) { succeeds and result == contents }
  }

  if kind is :unwind_table and file.starts_with(outdated_table_magic) { fail :outdated }
  if not file.starts_with(kind.magic) { fail :not_a(kind) }
  end = file.size - checksum_size
  if end < magic_size or crc.crc32(0, file[..end]) != file.load_le32(end) { fail :damaged }
  file[magic_size..end]
}

pub spec fn is_sealed(file: [u8], kind: Kind, contents: [u8]) -> Bool {
  end = 4 + contents.size
  file.size == end + 4
    and file[..4] == kind.magic.bytes
    and file[4..end] == contents
    and file.load_le32(end) == crc.crc32_of(0, file[..end])
}

pub fn read_words(edit input: Cursor, count: u32) -> List<u32> {
  input.bytes(4 * Int(count)).load_le32s(word => word)
}

pub fn put_words(edit output: List<u8>, words: [u32]) {
  for word in words { output.put_le32(word) }
}
