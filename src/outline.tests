import ./listing
import ./names { Names }
import ./samples { backtrace_at }

fn text_of(addresses: [u32], stop: Stop? = none, limit: Limit? = none) -> Text {
  var text = ""
  shown = Outline(backtrace_at(addresses, stop), limit)
  listing.write_outline(shown, Names.empty(), line => text.add(line))
  text
}

test "each run of repeats is one line, even a run of one or one at the end" {
  expect text_of([1, 1, 2, 3, 2, 1, 3, 4, 2, 2]) == """
    #0  0x00000001
        ... 1 repeated frame
    #2  0x00000002
    #3  0x00000003
        ... 3 repeated frames
    #7  0x00000004
        ... 2 repeated frames

    """
  expect text_of(List.filled(1201, u32(1)) + [2])
    == "#0  0x00000001\n    ... 1,200 repeated frames\n#1201 0x00000002\n"
}

test "a stop has the number of the last frame, though that's a repeat" {
  expect text_of([1, 1], :not_after_call(8)) == """
    #0  0x00000001
        ... 1 repeated frame
    stopped at #1: the return address, 0x00000008, doesn't follow a call

    """
}

test "a cut outline says only that there are more frames" {
  expect text_of([1, 1, 2, 1, 3], each(none, Stop.circular), 2)
    == "#0  0x00000001\n    ... 1 repeated frame\n#2  0x00000002\n    ... more frames\n"
}

test "an outline that just fits isn't cut, however many frames it has" {
  stop = each(none, Stop.circular)
  expect text_of([1, 2, 1, 2, 1], stop, 2) == text_of([1, 2, 1, 2, 1], stop)
}
