// Names for addresses, which only make the output easier to read. They're kept apart from the
// program, in a text file with a line such as "0x00010008 main" for each function. A line such as
// "program 128566948657cf34" gives the id of the program that they're for.
import ./machine
import ./program { ProgramId }

pub data Symbol { address: u32, name: Text }

pub type Names { by_address: List<Symbol> }

pub type BadNames = bad_line(Int) | other_program

pub BadNames is Shown {
  fn text(self) -> Text {
    match self {
      :bad_line(number) => "line {number}: expected an address and a name"
      :other_program => "it's for another program"
    }
  }
}

pub fn Names.empty() -> Names { Names { by_address: [] } }

// Describes an address by the last name at or before it, as in "main" or "main+0x8".
pub fn Names.describe(self, address: u32) -> Text? {
  symbol = try @last_through(address)
  distance = address - symbol.address
  if distance == 0 { symbol.name } else { "{symbol.name}+0x{distance.hex(1)}" }
}

pub fn Names.exactly_at(self, address: u32) -> Text? {
  symbol = try @last_through(address)
  if symbol.address == address { symbol.name } else { none }
}

fn Names.last_through(self, address: u32) -> read Symbol? {
  @by_address.get(@by_address.partition_point(symbol => symbol.address <= address) - 1)
}

// Reads the names that will label a program. A file that doesn't say what it's for is trusted.
pub fn from_file(file: Str, labeled: ProgramId) -> Names fails BadNames {
  claim if succeeds {
    every line in file.lines() {
      if parse_program(line) is some(id) { id == labeled }
    }
  }

  var symbols = List<Symbol>()
  for index, line in file.lines() {
    if parse_program(line) is some(id) {
      if id != labeled { fail :other_program }
    } else if not line.is_blank() {
      symbols.push(parse_line(line) else fail :bad_line(index + 1))
    }
  }

  symbols.sort_by(symbol => symbol.address)
  Names { by_address: symbols }
}

const id_digits = 16

fn parse_program(line: Str) -> ProgramId? {
  ["program", digits] = line.words().list() else return none
  if digits.size == id_digits { ProgramId(try digits.parse_digits_u64(16)) } else { none }
}

fn parse_line(line: Str) -> Symbol? {
  [address, name] = line.words().list() else return none
  if is_name(name) { Symbol { address: try machine.parse_word(address), name } } else { none }
}

pub fn to_file(symbols: [Symbol], id: ProgramId) -> Text {
  var file = "program {u64(id).hex(id_digits)}\n"
  for symbol in symbols {
    file.add("{machine.word_text(symbol.address)} {symbol.name}\n")
  }

  file
}

const name_bytes = ascii_set_where(c => c is 'a'..='z' | 'A'..='Z' | '0'..='9' | '_')

pub fn is_name(text: Str) -> Bool {
  not text.is_empty() and text.skip(0, name_bytes) == text.size
}

test "an address is described by the name before it" {
  names = from_file("0x20 g\n\n16 f\n", ProgramId(1))
  expect [u32(15), 16, 28, 32].map(address => names.describe(address) else "")
    == ["", "f", "f+0xc", "g"]
  expect names.exactly_at(16) == "f" and names.exactly_at(20) is none
  expect from_file("0x20 g\nf", ProgramId(1)) fails :bad_line(2)
}

test "names are only read for the program that they say they're for" (number: u64, bit: u8) {
  (own, other) = (ProgramId(number), ProgramId(number ^ (u64(1) << (bit % 64))))
  file = to_file([Symbol { address: 16, name: "program" }], own)
  expect from_file(file, own).describe(16) == "program"
  expect from_file(file, other) fails :other_program

  // The line counts wherever it is, and one that's been cut short isn't ignored.
  expect from_file("32 g\n{file}", other) fails :other_program
  expect from_file(file + to_file([], other), own) fails :other_program
  expect from_file(file[..each(1..24)], own) fails :bad_line(1)
}
