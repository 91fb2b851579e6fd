// Sets of track sections. A section is known by its number, and a set has one bit for each.
import bitset { BitSet }

pub type Sections = BitSet

// Sections in ascending order. A set takes a bit for each earlier section too, so whatever is kept
// for each message or wait has a list instead.
pub type SectionList = List<Size>

pub fn empty() -> Sections { BitSet.new() }

pub fn of(numbers: [Size]) -> Sections { BitSet.of(numbers) }

pub fn in_both(take these: Sections, those: Sections) -> Sections {
  claim every section: Int {
    result.has(section) == (these.has(section) and those.has(section))
  }

  these.retain_all(those)
  these
}

pub fn without(take these: Sections, those: Sections) -> Sections {
  claim every section: Int {
    result.has(section) == (these.has(section) and not those.has(section))
  }

  these.remove_all(those)
  these
}

expect in_both(of([1, 64, 200]), of([0, 64])).list() == [64]
expect without(of([1, 64, 200]), of([0, 64])).list() == [1, 200]
