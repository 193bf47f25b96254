// Names for addresses, which only make the output easier to read. They're kept apart from the
// program, in a text file with a line such as "0x00010008 main" for each function.
import ./machine

pub data Symbol { address: u32, name: Text }

pub fn to_file(symbols: [Symbol]) -> Text {
  var file = ""
  for symbol in symbols {
    file.add("{machine.word_text(symbol.address)} {symbol.name}\n")
  }

  file
}

const name_bytes = ascii_set_where(c => c is 'a'..='z' | 'A'..='Z' | '0'..='9' | '_')

pub fn is_name(text: Str) -> Bool {
  not text.is_empty() and text.skip(0, name_bytes) == text.size
}
