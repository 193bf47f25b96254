// A list of numbers in a file. Each is below a limit, and takes the fewest whole bytes that the
// limit allows. The reader has to know the limit, and how many numbers there are.
import cursor { Cursor }
import ./envelope { BadFile }

pub fn write(numbers: [u32], limit: u32, edit output: List<u8>) {
  claim output == old output + list_bytes(numbers, limit)

  width = number_width(limit)
  for i, number in numbers {
    invariant output == old output + list_bytes(numbers[..i], limit)

    output.extend(number.le_bytes()[..width])
  }
}

pub fn read_list(edit input: Cursor, count: Size, limit: u32) -> List<u32> {
  claim if succeeds { are_below(result, count, limit) }
  claim every written: List<u32> {
    if are_below(written, count, limit)
        and (old input.rest).starts_with(list_bytes(written, limit)) {
      succeeds and result == written and old input.rest == list_bytes(written, limit) + input.rest
    }
  }

  var numbers = List<u32>()
  numbers.reserve(count)
  for i in 0..count {
    invariant every written: List<u32> {
      if are_below(written, count, limit)
          and (old input.rest).starts_with(list_bytes(written, limit)) {
        numbers == written[..i] and old input.rest == list_bytes(written[..i], limit) + input.rest
      }
    }

    numbers.push(read_number(edit input, limit))
  }

  numbers
}

// Whether there are so many numbers, and each is below the limit.
pub spec fn are_below(numbers: [u32], count: Int, limit: Int) -> Bool {
  numbers.size == count and every number in numbers { number < limit }
}

fn number_width(limit: u32) -> Size {
  claim 1 <= result <= 4 and limit <= 1 << (8 * result)

  max(limit.saturating_sub(1).bit_width(), 1).ceil_div(8)
}

fn read_number(edit input: Cursor, limit: u32) -> u32 {
  claim if succeeds { result < limit }
  claim every written: u32 {
    if written < limit and (old input.rest).starts_with(number_bytes(written, limit)) {
      succeeds and result == written and old input.rest == number_bytes(written, limit) + input.rest
    }
  }

  number = input.bytes(number_width(limit)).load_le64_padded()
  if number >= limit { fail BadFile.damaged }
  u32(number)
}

pub spec fn list_bytes(numbers: [u32], limit: u32) -> List<u8> {
  numbers.flat_map(number => number_bytes(number, limit))
}

spec fn number_bytes(number: u32, limit: u32) -> List<u8> {
  word_bytes(number)[..number_width(limit)]
}

pub spec fn word_bytes(word: u32) -> List<u8> {
  [u8.wrap(word), u8.wrap(word >> 8), u8.wrap(word >> 16), u8.wrap(word >> 24)]
}
