// A slow, plain version of `triage`, written from README.md's rules. It runs `trace` on each dump
// and sorts the text that's printed, so it shares no code with the outlines or the pile.
import random
import server/scenarios { CommandResult, run_command, write_file }
import ./main { contents_of, make_build, make_dump }
import ./main_triage { with_pile }

// A file in the pile. A dump is from app.program, or from an endless recursion.
type Input = dump_of(is_app: Bool, steps: u8) | table_of(is_app: Bool) | junk

type PlainGroup { key: Text, heading: Text, frames: Text, paths: List<Text> }

// Makes a dump's group from what `trace` prints for it.
fn plain_group(table_path: Str, path: Str, depth: Int?) -> PlainGroup {
  lines =
    run_command("trace {table_path} {path} --registers").stdout.lines().map(line => Text(line))
  heading = "of {table_path}: {lines[0].cut_text(" at ").0}"
  var outline = List<Text>(), frames = "", ending = "whole", repeats = 0
  for line in lines[1..].filter(line => not line.starts_with(" ")) + [""] {
    address = if line.starts_with("#") { line.words().get(1) } else { none }
    if address is some(known) and outline.has(known) {
      repeats += 1
      continue
    }

    if address is not none and outline.size == depth {
      ending = "cut"
      frames.add("    ... more frames\n")
      break
    }

    if repeats > 0 {
      frames.add("    ... {repeats.with_noun("repeated frame")}\n")
    }

    repeats = 0
    if line != "" { frames.add("{line}\n") }
    if address is some(new) { outline.push(new) }
    if line.starts_with("stopped") {
      ending = line.words().list()[3..].filter(word => not word.starts_with("0x")).join(" ")
    }
  }

  PlainGroup { key: "{heading} {outline} {ending}", heading, frames, paths: [] }
}

// The inputs are in files named a, b and so on.
fn plain_triage(inputs: [Input], depth: Int?) -> CommandResult {
  var groups = List<PlainGroup>(), skipped = List<Text>(), exit_code = 0
  for i, input in inputs {
    path = input_path(i)
    if input is :junk {
      skipped.push("skipped {path}: it isn't a table or a crash dump\n")
    }

    :dump_of(is_app, _) = input else continue
    table_path = inputs.find(:table_of(is_app)).map(input_path) else {
      skipped.push("skipped {path}: no table for its program\n")
      continue
    }

    exit_code = max(exit_code, run_command("trace {table_path} {path}").exit_code)
    own = plain_group(table_path, path, depth)
    if not groups.any(group => group.key == own.key) { groups.push(own) }
    for edit group in groups {
      if group.key == own.key { group.paths.push(path) }
    }
  }

  var stdout = ""
  for group in groups.sorted_by(group => (-group.paths.size, group.paths[0][..])) {
    stdout.add("{group.paths.size.with_noun("dump")} {group.heading}\n{group.frames}")
    stdout.add("{group.paths.map(path => "in {path}\n").join("")}\n")
  }

  stdout.add("{skipped.join("")}{groups.sum(group => group.paths.size).with_noun("dump")} in ")
  stdout.add("{groups.size.with_noun("group")}, {skipped.size.with_noun("file")} skipped\n")
  CommandResult { stdout, exit_code: if skipped.is_empty() { exit_code } else { 2 } }
}

fn input_path(index: Int) -> Text { "{Char(u8('a' + index))}" }

test "triage agrees with sorting traces by hand, in any order" (seed: u32) with scenarios {
  var rng = random.new(seed)
  inputs = List.filled_by(14, _ => match rng.below(20) {
    0 => Input.junk
    1..=5 => :table_of(rng.chance(0.5))
    else => :dump_of(rng.chance(0.5), u8(rng.below(56)))
  })

  depth = if rng.chance(0.5) { rng.between(1, 6) } else { none }
  var paths = List.filled_by(inputs.size, input_path) + [input_path(rng.below(inputs.size))]
  rng.shuffle(edit paths)

  with_pile(() => {
    // For one step, each call spoils its saved return address, with a word that depends on its
    // depth.
    make_build(
      "b",
      "start: call f / f: push lr / addi r2, r2, 4 / add r1, sp, r0 / store r2, [r1] /"
        + "store lr, [r1] / call f",
      steps: 0,
    )

    for i, input in inputs {
      path = input_path(i)
      match input {
        :junk => write_file(path, "junk")
        :table_of(is_app) =>
          write_file(path, contents_of(if is_app { "app.table" } else { "b.table" }))
        :dump_of(is_app, steps) => make_dump(if is_app { "app" } else { "b" }, path, steps)
      }
    }

    option = depth.map(n => "--depth {n}") else ""
    expect run_command("triage {paths.join(" ")} --all {option}") == plain_triage(inputs, depth)
  })
}
