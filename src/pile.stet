// Sorts dumps into groups of equal crashes. It keeps nothing of a dump but its path, and for the
// first of each group its outline.
import ./backtrace { Stop }
import ./dump { Cause, Dump }
import ./outline { Ending, Limit, Outline }
import ./program { ProgramId }
import ./unwind_table { Table }

// A path as it was given, which needn't be UTF-8.
pub type FilePath = List<u8>

// What the dumps of a group have in common.
data Signature { program: ProgramId, cause: Cause, addresses: List<u32>, ending: Ending }

// `first` is the outline of the first of its dumps.
pub data Group { table_path: FilePath, cause: Cause, first: Outline, dumps: List<FilePath> }

pub data Skipped { path: FilePath, reason: Text }

type Source { path: FilePath, packed: Table }

// All the tables have to be added first and then the dumps, each in order of path.
pub type Pile {
  limit: Limit?,
  tables: Map<ProgramId, Source>,
  groups: Map<Signature, Group>,
  skipped: List<Skipped>,
  pub readonly has_early_stop: Bool,  // In any dump, even beyond a cut.
}
  claim every id, source in @tables { source.packed.program == id }

  // What a group shows has the signature that all its dumps have.
  claim every key, group in @groups {
    key == signature(key.program, group.cause, group.first) and group.dumps.size > 0
  }

pub fn Pile.new(limit: Limit?) -> Pile {
  Pile { limit, tables: Map(), groups: Map(), skipped: [], has_early_stop: false }
}

pub fn Pile.add_table(edit self, path: [u8], take packed: Table) {
  // A program keeps its first table.
  claim @tables.get(old packed.program)
    == ((old @tables).get(old packed.program) else Source { path, packed: old packed })
  claim every other: ProgramId {
    other == old packed.program or @tables.get(other) == (old @tables).get(other)
  }

  claim identical(self, Pile { ..old self, tables: @tables })

  id = packed.program
  if not @tables.has(id) { @tables[id] = Source { path, packed } }
}

pub fn Pile.add_dump(edit self, path: [u8], crash: Dump) {
  claim identical(@tables, old @tables) and @limit == old @limit

  // A dump that has no table is skipped, and is in no group.
  claim if not @tables.has(crash.program) {
    @skipped.map(file => file.path) == (old @skipped).map(file => file.path) + [path]
      and identical(@groups, old @groups)
      and @has_early_stop == old @has_early_stop
  }

  // Any other joins just the group that has its signature, or begins it.
  claim if @tables.get(crash.program) is some(source) {
    found = backtrace.walk(source.packed, crash)
    shown = Outline(found, @limit)
    key = signature(crash.program, crash.cause, shown)
    @skipped == old @skipped
      and @has_early_stop == (old @has_early_stop or found.stop is not none)
      and (every other: Signature {
        other == key or @groups.get(other) == (old @groups).get(other)
      })
      and @groups.get(key) is some(group)
      and if (old @groups).get(key) is some(before) {
        group.dumps == before.dumps + [path]
          and (group.table_path, group.first) == (before.table_path, before.first)
      } else {
        group.dumps == [path] and group.table_path == source.path and group.first == shown
      }
  }

  source = @tables.get(crash.program) else return @skip(path, "no table for its program")
  found = backtrace.walk(source.packed, crash) catch _ { panic("a table is kept under its own id") }
  if found.stop is not none { @has_early_stop = true }

  first = Outline(found, @limit)
  key = signature(crash.program, crash.cause, first)
  new_group = Group { table_path: source.path, cause: crash.cause, first, dumps: [] }
  @groups.get_or_insert(key, new_group).dumps.push(path)
}

pub fn Pile.skip(edit self, path: [u8], reason: Str) { @skipped.push(Skipped { path, reason }) }

// Larger groups come first. The sort is stable, so ties go by their first dumps.
pub fn Pile.ranked_groups(self) -> List<Group> {
  claim is_permutation(result, @groups.values())
  claim every i in 1..result.size { result[i - 1].dumps.size >= result[i].dumps.size }

  var ranked = @groups.values()
  ranked.sort_by(group => -group.dumps.size)
  ranked
}

// The paths of the tables that have traced a dump, and the program that each is for.
pub fn Pile.used_tables(self) -> Map<FilePath, ProgramId> {
  Map.of_pairs(@groups.map((key, group) => (group.table_path, key.program)))
}

pub fn Pile.skipped_files(self) -> List<Skipped> { @skipped.sorted_by(file => file.path[..]) }

fn signature(id: ProgramId, cause: Cause, shown: Outline) -> Signature {
  Signature {
    program: id,
    cause,
    addresses: shown.entries.map(entry => entry.address),
    ending: without_address(shown.ending),
  }
}

// An address in a stop's message is often garbage, and differs from one dump to the next.
fn without_address(ending: Ending) -> Ending {
  match ending {
    :stopped(:impossible_base(_)) => :stopped(:impossible_base(0))
    :stopped(:not_after_call(_)) => :stopped(:not_after_call(0))
    :stopped(:after_other_call(_)) => :stopped(:after_other_call(0))
    else => ending
  }
}

// Two dumps have one signature just if their program, cause, outline and ending are the same.
pub proof fn tells_crashes_apart(a: Dump, of_a: Outline, b: Dump, of_b: Outline) {
  claim (signature(a.program, a.cause, of_a) == signature(b.program, b.cause, of_b))
    == (a.program == b.program
      and a.cause == b.cause
      and of_a.entries.map(entry => entry.address) == of_b.entries.map(entry => entry.address)
      and is_same_ending(of_a.ending, of_b.ending))
}

spec fn is_same_ending(a: Ending, b: Ending) -> Bool {
  match (a, b) {
    (:whole, :whole) | (:cut, :cut) => true
    (:stopped(one), :stopped(other)) => is_same_message(one, other)
    else => false
  }
}

// Whether the two read the same, apart from any address.
spec fn is_same_message(a: Stop, b: Stop) -> Bool {
  match a {
    :impossible_base(_) => b is :impossible_base(_)
    :not_after_call(_) => b is :not_after_call(_)
    :after_other_call(_) => b is :after_other_call(_)
    :unknown(_) | :outside_code | :base_unavailable(_) | :return_unavailable | :circular => a == b
  }
}
