// Names for addresses, which only make the output easier to read. They're kept apart from the
// program, in a text file with a line such as "0x00010008 main" for each function.
import ./machine

pub data Symbol { address: u32, name: Text }

pub type Names { by_address: List<Symbol> }

pub type BadLine { number: Int }

pub BadLine is Shown {
  fn text(self) -> Text { "line {@number}: expected an address and a name" }
}

pub fn Names.empty() -> Names { Names { by_address: [] } }

// Describes an address by the last name at or before it, as in "main" or "main+0x8".
pub fn Names.describe(self, address: u32) -> Text? {
  symbol = try @last_through(address)
  distance = address - symbol.address
  if distance == 0 { symbol.name } else { "{symbol.name}+0x{distance.hex(1)}" }
}

pub fn Names.exactly_at(self, address: u32) -> Text? {
  symbol = try @last_through(address)
  if symbol.address == address { symbol.name } else { none }
}

fn Names.last_through(self, address: u32) -> read Symbol? {
  @by_address.get(@by_address.partition_point(symbol => symbol.address <= address) - 1)
}

pub fn from_file(file: Str) -> Names fails BadLine {
  var symbols = List<Symbol>()
  for index, line in file.lines() {
    if not line.is_blank() {
      symbols.push(parse_line(line) else fail BadLine { number: index + 1 })
    }
  }

  symbols.sort_by(symbol => symbol.address)
  Names { by_address: symbols }
}

fn parse_line(line: Str) -> Symbol? {
  [address, name] = line.words().list() else return none
  if is_name(name) { Symbol { address: try machine.parse_word(address), name } } else { none }
}

pub fn to_file(symbols: [Symbol]) -> Text {
  var file = ""
  for symbol in symbols {
    file.add("{machine.word_text(symbol.address)} {symbol.name}\n")
  }

  file
}

const name_bytes = ascii_set_where(c => c is 'a'..='z' | 'A'..='Z' | '0'..='9' | '_')

pub fn is_name(text: Str) -> Bool {
  not text.is_empty() and text.skip(0, name_bytes) == text.size
}

test "an address is described by the name before it" {
  names = from_file("0x20 g\n\n16 f\n")
  expect [u32(15), 16, 28, 32].map(address => names.describe(address) else "")
    == ["", "f", "f+0xc", "g"]
  expect names.exactly_at(16) == "f" and names.exactly_at(20) is none
  expect from_file("0x20 g\nf") fails BadLine { number: 2 }
}
