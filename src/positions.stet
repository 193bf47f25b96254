// A sorted set of positions that takes about a byte for each member, and is searched as it is.
//
// The code is cut into pages of 256 instructions, and a member is stored as its place in its page.
// In a file, the set is the number of members in each page (2 bytes), and then those places.
import cursor { Cursor }
import ./envelope { BadFile }
import ./machine { CodeSize, Position }

const page_size = 256

pub type PositionSet {
  page_starts: List<u32>,  // How many members come before each page, and then how many there are.
  places: List<u8>,
}

pub PositionSet is Equal

pub fn PositionSet.new(members: [Position], code_size: CodeSize) -> PositionSet {
  proved require is_ascending(members), every member in members { member < code_size }
  claim result.represents(members, code_size) and result.is_valid(code_size)
  claim result.count() == members.size and result.has_first() == (members.first() == 0)

  claim never panics

  proof if members.size > 0 { members_go_up(members, members.size - 1) }
  page_starts = List.filled_by(code_size.ceil_div(page_size) + 1, page => {
    u32(members.partition_point(member => member < page * page_size))
  })

  PositionSet { page_starts, places: members.map(member => u8(member % page_size)) }
}

// The pages share out all the places, and each has its own in order and inside the code.
pub spec fn PositionSet.is_valid(self, code_size: Int) -> Bool {
  code_size >= 1
    and @page_starts.size == (code_size + page_size - 1) / page_size + 1
    and @page_starts[0] == 0
    and @page_starts[@page_starts.size - 1] == @places.size
    and every page in 0..@page_starts.size - 1 { @is_valid_page(page, code_size) }
}

spec fn PositionSet.is_valid_page(self, page: Int, code_size: Int) -> Bool {
  0 <= page < @page_starts.size - 1
    and @page_starts[page] <= @page_starts[page + 1] <= @places.size
    and every i in @page_starts[page]..@page_starts[page + 1] {
      page * page_size + @places[i] < code_size
        and (i == @page_starts[page] or @places[i - 1] < @places[i])
    }
}

pub spec fn PositionSet.count(self) -> Int { @places.size }

// Whether position 0 is a member.
pub spec fn PositionSet.has_first(self) -> Bool {
  @page_starts.size > 1 and @page_starts[1] > 0 and @places.first() == 0
}

pub spec fn is_ascending(members: [Position]) -> Bool {
  every j in 0..members.size {
    every i in 0..j { members[i] < members[j] }
  }
}

proof fn members_go_up(members: [Position], i: Int) {
  require is_ascending(members), 0 <= i < members.size
  claim members[i] >= i

  if i > 0 { members_go_up(members, i - 1) }
}

// Whether the first `count` members are the ones that come before the limit.
pub spec fn splits_at(members: [Position], count: Int, limit: Int) -> Bool {
  0 <= count <= members.size and every i, member in members { (i < count) == (member < limit) }
}

pub spec fn PositionSet.represents(self, members: [Position], code_size: Int) -> Bool {
  is_ascending(members)
    and @places.size == members.size
    and (every i, member in members { @places[i] == member % page_size })
    and code_size <= (@page_starts.size - 1) * page_size
    and (every page, start in @page_starts { splits_at(members, start, page * page_size) })
}

pub proof fn counts_exactly(set: PositionSet, members: [Position], code_size: Int, at: Position) {
  require set.represents(members, code_size), at < code_size
  claim splits_at(members, set.count_through(at), at + 1)
}

pub proof fn has_exactly(set: PositionSet, members: [Position], code_size: Int, at: Position) {
  require set.represents(members, code_size), at < code_size
  claim set.has(at) == members.has(at)
}

pub fn PositionSet.size(self) -> Size { @places.size }

// How many members are at or before the position.
pub fn PositionSet.count_through(self, at: Position) -> Size {
  page = at / page_size
  @page_starts[page] + @page(page).partition_point(place => place <= at % page_size)
}

pub fn PositionSet.has(self, at: Position) -> Bool { @page(at / page_size).has(u8(at % page_size)) }

// How many members come before this one, or none if it isn't a member.
pub fn PositionSet.index_of(self, at: Position) -> Size? {
  page = at / page_size
  @page_starts[page] + try @page(page).find(u8(at % page_size))
}

pub fn PositionSet.members(self) -> List<Position> {
  var members = List<Position>()
  for page in 0..@page_starts.size - 1 {
    for place in @page(page) { members.push(u32(page * page_size + place)) }
  }

  members
}

fn PositionSet.page(self, page: Int) -> [u8] { @places[@page_starts[page]..@page_starts[page + 1]] }

pub fn PositionSet.write(self, edit output: List<u8>) {
  proved require any code_size: CodeSize { @is_valid(code_size) }
  claim output == old output + @bytes()
  claim never panics

  for page in 0..@page_starts.size - 1 {
    invariant output == old output + size_bytes(@page_starts, page)

    output.put_le16(u16(@page(page).size))
  }

  output.extend(@places)
}

pub fn read_set(edit input: Cursor, code_size: CodeSize) -> PositionSet {
  claim if succeeds { result.is_valid(code_size) }
  claim every written: PositionSet {
    if written.is_valid(code_size) and (old input.rest).starts_with(written.bytes()) {
      succeeds and result == written and old input.rest == written.bytes() + input.rest
    }
  }

  prove every written: PositionSet {
    if written.is_valid(code_size) {
      are_page_starts(written.page_starts, code_size.ceil_div(page_size))
    }
  }

  page_starts = read_page_starts(edit input, code_size.ceil_div(page_size))
  set = PositionSet { page_starts, places: copy input.bytes(page_starts[page_starts.size - 1]) }
  if not set.has_valid_pages(code_size) { fail BadFile.damaged }
  set
}

fn read_page_starts(edit input: Cursor, page_count: Size) -> List<u32> {
  require page_count <= machine.max_instructions / page_size
  claim if succeeds {
    result.size == page_count + 1 and result[0] == 0 and result.is_sorted()
  }

  claim every written: List<u32> {
    if are_page_starts(written, page_count)
        and (old input.rest).starts_with(size_bytes(written, page_count)) {
      succeeds
        and result == written
        and old input.rest == size_bytes(written, page_count) + input.rest
    }
  }

  var page_starts: List<u32> = [0], total = u32(0)
  for page in 0..page_count {
    invariant page_starts.size == page + 1 and page_starts[page] == total and total <= 65_535 * page
    invariant every written: List<u32> {
      if are_page_starts(written, page_count)
          and (old input.rest).starts_with(size_bytes(written, page_count)) {
        page_starts == written[..page + 1]
          and old input.rest == size_bytes(written, page) + input.rest
      }
    }

    prove every written: List<u32> {
      size_bytes(written, page + 1).is_prefix_of(size_bytes(written, page_count))
    } by {
      sizes_are_prefix(written, page + 1, page_count)
    }

    total += input.le16()
    page_starts.push(total)
  }

  page_starts
}

fn PositionSet.has_valid_pages(self, code_size: CodeSize) -> Bool {
  proved require @page_starts.is_sorted(), every start in @page_starts { start <= @places.size }
  claim result == every page in 0..@page_starts.size - 1 { @is_valid_page(page, code_size) }

  for page in 0..@page_starts.size - 1 {
    (start, end) = (Int(@page_starts[page]), Int(@page_starts[page + 1]))
    for i in start..end {
      if page * page_size + @places[i] >= code_size
          or (i > start and @places[i - 1] >= @places[i]) {
        return false
      }
    }
  }

  true
}

pub spec fn PositionSet.bytes(self) -> List<u8> {
  size_bytes(@page_starts, @page_starts.size - 1) + @places
}

// The sizes of the first `count` pages.
spec fn size_bytes(page_starts: [u32], count: Int) -> List<u8> {
  if count <= 0 { return [] }
  size = Int(page_starts.get(count) else 0) - (page_starts.get(count - 1) else 0)
  size_bytes(page_starts, count - 1)
    + [u8(size.floor_mod(256)), u8(size.floor_div(256).floor_mod(256))]
}

spec fn are_page_starts(starts: [u32], page_count: Int) -> Bool {
  starts.size == page_count + 1
    and starts.first() == 0
    and every page in 0..page_count { 0 <= starts[page + 1] - starts[page] <= page_size }
}

proof fn sizes_are_prefix(page_starts: [u32], count: Int, more: Int) {
  require 0 <= count <= more
  claim size_bytes(page_starts, count).is_prefix_of(size_bytes(page_starts, more))
}
