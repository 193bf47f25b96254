// A sorted set of positions that takes about a byte for each member, and is searched as it is.
//
// The code is cut into pages of 256 instructions, and a member is stored as its place in its page.
// In a file, the set is the number of members in each page (2 bytes), and then those places.
import cursor { Cursor }
import ./envelope { BadFile }
import ./machine { CodeSize, Position }

const page_size = 256

pub type PositionSet {
  page_starts: List<u32>,  // How many members come before each page, and then how many there are.
  places: List<u8>,
}

pub PositionSet is Equal

pub fn PositionSet.new(members: [Position], code_size: CodeSize) -> PositionSet {
  proved require is_ascending(members), every member in members { member < code_size }
  claim result.represents(members, code_size) and result.is_valid(code_size)
  claim result.count() == members.size and result.has_first() == (members.first() == 0)

  page_starts = List.filled_by(code_size.ceil_div(page_size) + 1, page => {
    u32(members.partition_point(member => member < page * page_size))
  })

  PositionSet { page_starts, places: members.map(member => u8(member % page_size)) }
}

// The pages share out all the places, and each has its own in order and inside the code.
pub spec fn PositionSet.is_valid(self, code_size: Int) -> Bool {
  code_size >= 1
    and @page_starts.size == (code_size + page_size - 1) / page_size + 1
    and @page_starts[0] == 0
    and @page_starts[@page_starts.size - 1] == @places.size
    and every page in 0..@page_starts.size - 1 { @is_valid_page(page, code_size) }
}

spec fn PositionSet.is_valid_page(self, page: Int, code_size: Int) -> Bool {
  0 <= page < @page_starts.size - 1
    and @page_starts[page] <= @page_starts[page + 1] <= @places.size
    and every i in @page_starts[page]..@page_starts[page + 1] {
      page * page_size + @places[i] < code_size
        and (i == @page_starts[page] or @places[i - 1] < @places[i])
    }
}

pub spec fn PositionSet.count(self) -> Int { @places.size }

// Whether position 0 is a member.
pub spec fn PositionSet.has_first(self) -> Bool {
  @page_starts.size > 1 and @page_starts[1] > 0 and @places.first() == 0
}

pub spec fn is_ascending(members: [Position]) -> Bool {
  every j in 0..members.size {
    every i in 0..j { members[i] < members[j] }
  }
}

// Whether the first `count` members are the ones that come before the limit.
pub spec fn splits_at(members: [Position], count: Int, limit: Int) -> Bool {
  0 <= count <= members.size and every i, member in members { (i < count) == (member < limit) }
}

pub spec fn PositionSet.represents(self, members: [Position], code_size: Int) -> Bool {
  is_ascending(members)
    and @places.size == members.size
    and (every i, member in members { @places[i] == member % page_size })
    and code_size <= (@page_starts.size - 1) * page_size
    and (every page, start in @page_starts { splits_at(members, start, page * page_size) })
}

pub proof fn counts_exactly(set: PositionSet, members: [Position], code_size: Int, at: Position) {
  require set.represents(members, code_size), at < code_size
  claim splits_at(members, set.count_through(at), at + 1)
}

pub proof fn has_exactly(set: PositionSet, members: [Position], code_size: Int, at: Position) {
  require set.represents(members, code_size), at < code_size
  claim set.has(at) == members.has(at)
}

pub proof fn first_is_had(set: PositionSet, code_size: Int) {
  require set.is_valid(code_size)
  claim set.has(0) == set.has_first()
}

pub fn PositionSet.size(self) -> Size { @places.size }

// How many members are at or before the position.
pub fn PositionSet.count_through(self, at: Position) -> Size {
  page = at / page_size
  @page_starts[page] + @page(page).partition_point(place => place <= at % page_size)
}

pub fn PositionSet.has(self, at: Position) -> Bool { @page(at / page_size).has(u8(at % page_size)) }

pub fn PositionSet.members(self) -> List<Position> {
  var members = List<Position>()
  for page in 0..@page_starts.size - 1 {
    for place in @page(page) { members.push(u32(page * page_size + place)) }
  }

  members
}

fn PositionSet.page(self, page: Int) -> [u8] { @places[@page_starts[page]..@page_starts[page + 1]] }

pub fn PositionSet.write(self, edit output: List<u8>) {
  for page in 0..@page_starts.size - 1 { output.put_le16(u16(@page(page).size)) }
  output.extend(@places)
}

pub fn read_set(edit input: Cursor, code_size: CodeSize) -> PositionSet {
  claim if succeeds { result.is_valid(code_size) }

  var page_starts: List<u32> = [0], total = u32(0)
  for _ in 0..code_size.ceil_div(page_size) {
    total += input.le16()
    page_starts.push(total)
  }

  set = PositionSet { page_starts, places: copy input.bytes(total) }
  for page in 0..page_starts.size - 1 {
    invariant every earlier in 0..page { set.is_valid_page(earlier, code_size) }

    var previous = -1
    for i, place in set.page(page) {
      invariant previous == if i == 0 { -1 } else { Int(set.page(page)[i - 1]) }
      invariant every k in page_starts[page]..page_starts[page] + i {
        page * page_size + set.places[k] < code_size
          and (k == page_starts[page] or set.places[k - 1] < set.places[k])
      }

      if place <= previous or page * page_size + place >= code_size { fail BadFile.damaged }
      previous = place
    }
  }

  set
}
