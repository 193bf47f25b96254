// Sorts dumps into groups of equal crashes. It keeps nothing of a dump but its path, and for the
// first of each group its outline.
import ./backtrace
import ./dump { Cause, Dump }
import ./outline { Ending, Limit, Outline }
import ./program { ProgramId }
import ./unwind_table { Table }

// A path as it was given, which needn't be UTF-8.
pub type FilePath = List<u8>

// What the dumps of a group have in common.
data Signature { program: ProgramId, cause: Cause, addresses: List<u32>, ending: Ending }

// `first` is the outline of the first of its dumps.
pub data Group { table_path: FilePath, cause: Cause, first: Outline, dumps: List<FilePath> }

pub data Skipped { path: FilePath, reason: Text }

type Source { path: FilePath, packed: Table }

// All the tables have to be added first and then the dumps, each in order of path.
pub type Pile {
  limit: Limit?,
  tables: Map<ProgramId, Source>,
  groups: Map<Signature, Group>,
  skipped: List<Skipped>,
  pub readonly has_early_stop: Bool,  // In any dump, even beyond a cut.
}

pub fn Pile.new(limit: Limit?) -> Pile {
  Pile { limit, tables: Map(), groups: Map(), skipped: [], has_early_stop: false }
}

pub fn Pile.add_table(edit self, path: [u8], take packed: Table) {
  id = packed.program
  if not @tables.has(id) { @tables[id] = Source { path, packed } }
}

pub fn Pile.add_dump(edit self, path: [u8], crash: Dump) {
  source = @tables.get(crash.program) else return @skip(path, "no table for its program")
  found = backtrace.walk(source.packed, crash) catch _ { panic("a table is kept under its own id") }
  if found.stop is not none { @has_early_stop = true }

  first = Outline(found, @limit)
  key = signature(crash, first)
  new_group = Group { table_path: source.path, cause: crash.cause, first, dumps: [] }
  @groups.get_or_insert(key, new_group).dumps.push(path)
}

pub fn Pile.skip(edit self, path: [u8], reason: Str) { @skipped.push(Skipped { path, reason }) }

// Larger groups come first. The sort is stable, so ties go by their first dumps.
pub fn Pile.ranked_groups(self) -> List<Group> {
  var ranked = @groups.values()
  ranked.sort_by(group => -group.dumps.size)
  ranked
}

// The paths of the tables that have traced a dump.
pub fn Pile.used_tables(self) -> Set<FilePath> {
  Set.of(@groups.map((_, group) => group.table_path))
}

pub fn Pile.skipped_files(self) -> List<Skipped> { @skipped.sorted_by(file => file.path[..]) }

fn signature(crash: Dump, shown: Outline) -> Signature {
  Signature {
    program: crash.program,
    cause: crash.cause,
    addresses: shown.entries.map(entry => entry.address),
    ending: without_address(shown.ending),
  }
}

// An address in a stop's message is often garbage, and differs from one dump to the next.
fn without_address(ending: Ending) -> Ending {
  match ending {
    :stopped(:impossible_base(_)) => :stopped(:impossible_base(0))
    :stopped(:not_after_call(_)) => :stopped(:not_after_call(0))
    :stopped(:after_other_call(_)) => :stopped(:after_other_call(0))
    else => ending
  }
}
