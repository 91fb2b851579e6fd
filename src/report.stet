// The parts of the report, in words for a trainee.
import io
import ./layout { Layout }
import ./sections { in_both }

pub fn write_rivals(layout: Layout, write: fn([u8]) fails io.Error) {
  write("RIVALS\n")
  reaches = layout.reaches()
  var has_rivals = false
  for first, name in layout.entrances {
    for second in first + 1..reaches.size {
      if not reaches[first].has_any(reaches[second]) { continue }
      shared = layout.section_names(in_both(reaches[first], reaches[second]))
      write("{name} and {layout.entrances[second]} share {shared}\n")
      has_rivals = true
    }
  }

  write(
    if has_rivals {
      "The first of each pair starts with their tokens. A message takes {layout.delay} s.\n"
    } else {
      "No two entrances share a section.\n"
    }
  )
}
