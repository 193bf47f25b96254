// A sorted set of positions that takes about a byte for each member, and is searched as it is.
//
// The code is cut into pages of 256 instructions, and a member is stored as its place in its page.
// In a file, the set is the number of members in each page (2 bytes), and then those places.
import cursor { Cursor }
import ./envelope { BadFile }
import ./machine { CodeSize, Position }

const page_size = 256

pub type PositionSet {
  page_starts: List<u32>,  // How many members come before each page, and then how many there are.
  places: List<u8>,
}

pub PositionSet is Equal

pub fn PositionSet.new(members: [Position], code_size: CodeSize) -> PositionSet {
  claim if is_ascending(members) { result.represents(members, code_size) }

  page_starts = List.filled_by(code_size.ceil_div(page_size) + 1, page => {
    u32(members.partition_point(member => member < page * page_size))
  })

  PositionSet { page_starts, places: members.map(member => u8(member % page_size)) }
}

pub spec fn is_ascending(members: [Position]) -> Bool {
  every j in 0..members.size {
    every i in 0..j { members[i] < members[j] }
  }
}

// Whether the first `count` members are the ones that come before the limit.
pub spec fn splits_at(members: [Position], count: Int, limit: Int) -> Bool {
  0 <= count <= members.size and every i, member in members { (i < count) == (member < limit) }
}

pub spec fn PositionSet.represents(self, members: [Position], code_size: Int) -> Bool {
  is_ascending(members)
    and @places.size == members.size
    and (every i, member in members { @places[i] == member % page_size })
    and code_size <= (@page_starts.size - 1) * page_size
    and (every page, start in @page_starts { splits_at(members, start, page * page_size) })
}

pub proof fn counts_exactly(set: PositionSet, members: [Position], code_size: Int, at: Position) {
  require set.represents(members, code_size), at < code_size
  claim splits_at(members, set.count_through(at), at + 1)
}

pub proof fn has_exactly(set: PositionSet, members: [Position], code_size: Int, at: Position) {
  require set.represents(members, code_size), at < code_size
  claim set.has(at) == members.has(at)
}

pub fn PositionSet.size(self) -> Size { @places.size }

// How many members are at or before the position.
pub fn PositionSet.count_through(self, at: Position) -> Size {
  page = at / page_size
  @page_starts[page] + @page(page).partition_point(place => place <= at % page_size)
}

pub fn PositionSet.has(self, at: Position) -> Bool { @page(at / page_size).has(u8(at % page_size)) }

pub fn PositionSet.members(self) -> List<Position> {
  var members = List<Position>()
  for page in 0..@page_starts.size - 1 {
    for place in @page(page) { members.push(u32(page * page_size + place)) }
  }

  members
}

fn PositionSet.page(self, page: Int) -> [u8] { @places[@page_starts[page]..@page_starts[page + 1]] }

pub fn PositionSet.write(self, edit output: List<u8>) {
  for page in 0..@page_starts.size - 1 { output.put_le16(u16(@page(page).size)) }
  output.extend(@places)
}

pub fn read_set(edit input: Cursor, code_size: CodeSize) -> PositionSet {
  var page_starts: List<u32> = [0], total = u32(0)
  for _ in 0..code_size.ceil_div(page_size) {
    total += input.le16()
    page_starts.push(total)
  }

  set = PositionSet { page_starts, places: copy input.bytes(total) }
  for page in 0..page_starts.size - 1 {
    var previous = -1
    for place in set.page(page) {
      if place <= previous or page * page_size + place >= code_size { fail BadFile.damaged }
      previous = place
    }
  }

  set
}
