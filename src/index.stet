// A search tree of conditions, in the order of `precedes`. Each section of it has an outline, so
// that a search can pass over the many conditions that have nothing to do with it.
import ./broadest { Broadest, is_covered }
import ./conditions { Condition, Outline }

const max_width = 16

pub type Index = leaf(List<Condition>) | branch(List<Section>)

// A section has the conditions from its `start` up to the next one's, and the first also has those
// before its own. There's no outline if they have different fields or kinds of test.
pub type Section { start: Condition, outline: Outline?, index: Index }
  claim @index.fits(@outline)

pub spec fn Index.count(self, condition: Condition) -> Int {
  claim result >= 0

  match self {
    :leaf(conditions) => conditions.count(other => other == condition)
    :branch(sections) => sections.sum(section => section.index.count(condition))
  }
}

pub spec fn Index.has(self, condition: Condition) -> Bool {
  claim result == match self {
    :leaf(conditions) => conditions.has(condition)
    :branch(sections) => any section in sections { section.index.count(condition) > 0 }
  }

  @count(condition) > 0
}

pub spec fn Index.fits(self, outline: Outline?) -> Bool {
  every condition: Condition {
    if @has(condition) and outline is some(known) { known.fits(condition) }
  }
}

pub fn Index.new() -> Index {
  claim every condition: Condition { result.count(condition) == 0 }

  :leaf([])
}

pub fn Index.add(edit self, condition: Condition) {
  claim every other: Condition {
    @count(other) == (old self).count(other) + if other == condition { 1 } else { 0 }
  }

  @insert(condition)
  if @width() > max_width {
    second = @split()
    self = :branch([Section.of(replace(edit self, Index.new())), second])
  }
}

// It may leave this level too wide, for the caller to split.
fn Index.insert(edit self, condition: Condition) {
  claim every other: Condition {
    @count(other) == (old self).count(other) + if other == condition { 1 } else { 0 }
  }

  match edit self {
    :leaf(conditions) => {
      at = conditions.partition_point(other => other.precedes(condition))
      conditions.insert(at, copy condition)
    }
    :branch(sections) => {
      at = place_of(condition, sections)
      if sections[at].insert(condition) is some(second) { sections.insert(at + 1, second) }
    }
  }
}

// Returns the section's second half, if it has had to split.
fn Section.insert(edit self, condition: Condition) -> Section? {
  claim every other: Condition {
    @index.count(other) + (if result is some(second) { second.index.count(other) } else { 0 })
      == (old @index).count(other) + if other == condition { 1 } else { 0 }
  }

  @index.insert(condition)
  if @index.width() > max_width {
    second = @index.split()
    @outline = @index.outline()
    return second
  }

  if edit @outline is some(outline) and not outline.widen(Outline.of(condition)) { @outline = none }
  none
}

pub fn Index.remove(edit self, condition: Condition) {
  claim every other: Condition {
    @count(other) == (old self).count(other) - if other == condition { 1 } else { 0 }
  }

  match edit self {
    :leaf(conditions) => {
      at = conditions.find(condition) else panic("the condition is where it was added")
      _ = conditions.remove(at)
    }
    :branch(sections) => {
      at = place_of(condition, sections)
      sections[at].remove(condition)
      if sections[at].index.width() == 0 { _ = sections.remove(at) }
      if sections.is_empty() { self = Index.new() }
    }
  }
}

// An outline that stayed wide would bring later searches here for nothing.
fn Section.remove(edit self, condition: Condition) {
  claim every other: Condition {
    @index.count(other) == (old @index).count(other) - if other == condition { 1 } else { 0 }
  }

  @index.remove(condition)
  @outline = @index.outline()
}

// Returns whether any of the conditions covers `narrow`.
pub fn Index.covers(self, narrow: Condition) -> Bool {
  claim result == any broad: Condition { @has(broad) and broad.covers(narrow) }

  match self {
    :leaf(conditions) => conditions.any(broad => broad.covers(narrow))
    :branch(sections) => {
      for at, section in sections {
        invariant every done in 0..at {
          every broad: Condition {
            not (sections[done].index.has(broad) and broad.covers(narrow))
          }
        }

        if section.outline is some(outline) and not outline.may_cover(narrow) { continue }
        if section.index.covers(narrow) { return true }
      }

      false
    }
  }
}

// Adds the conditions that `broad` covers to `found`.
pub fn Index.find_covered(self, broad: Condition, edit found: Set<Condition>) {
  claim every narrow: Condition {
    found.has(narrow) == ((old found).has(narrow) or (@has(narrow) and broad.covers(narrow)))
  }

  match self {
    :leaf(conditions) => found.extend(conditions.filter(narrow => broad.covers(narrow)))
    :branch(sections) => for at, section in sections {
      invariant every narrow: Condition {
        found.has(narrow)
          == ((old found).has(narrow)
            or (broad.covers(narrow) and any done in 0..at { sections[done].index.has(narrow) }))
      }

      if section.outline is some(outline) and not outline.may_be_covered_by(broad) { continue }
      section.index.find_covered(broad, edit found)
    }
  }
}

// Makes `broadest` cover all that `gone` did of these conditions. They're in order, so none comes
// to light only to be hidden again, and whole sections are soon seen to be covered.
pub fn Index.uncover(self, gone: Set<Condition>, edit broadest: Broadest) {
  claim broadest.notes_changes(old broadest)
  claim every broad in broadest.conditions { @has(broad) or (old broadest.conditions).has(broad) }
  claim every other: Condition {
    if is_covered(other, old broadest.conditions) or (@has(other) and is_covered(other, gone)) {
      is_covered(other, broadest.conditions)
    }
  }

  match self {
    :leaf(conditions) => for at, condition in conditions {
      invariant every other: Condition {
        if is_covered(other, old broadest.conditions)
            or (conditions[..at].has(other) and is_covered(other, gone)) {
          is_covered(other, broadest.conditions)
        }
      }

      if gone.any(broad => broad.covers(condition)) { broadest.include(condition) }
    }
    :branch(sections) => for at, section in sections {
      invariant every done in 0..at {
        every other: Condition {
          if sections[done].index.has(other) and is_covered(other, gone) {
            is_covered(other, broadest.conditions)
          }
        }
      }

      if section.outline is some(outline)
          and (not gone.any(broad => outline.may_be_covered_by(broad))
            or broadest.covers(outline.hull)) {
        proof covering_the_hull_is_enough(outline, broadest.conditions)
        continue
      }

      section.index.uncover(gone, edit broadest)
    }
  }
}

proof fn covering_the_hull_is_enough(outline: Outline, by: Set<Condition>) {
  claim if is_covered(outline.hull, by) {
    every condition: Condition {
      if outline.fits(condition) { is_covered(condition, by) }
    }
  }
}

fn place_of(condition: Condition, sections: [Section]) -> Size {
  sections[1..].partition_point(section => not condition.precedes(section.start))
}

fn Index.width(self) -> Size {
  match self {
    :leaf(conditions) => conditions.size
    :branch(sections) => sections.size
  }
}

// Gives up its second half.
fn Index.split(edit self) -> Section {
  claim every condition: Condition {
    @count(condition) + result.index.count(condition) == (old self).count(condition)
  }

  Section.of(match edit self {
    :leaf(conditions) => :leaf(conditions.split_off(conditions.size / 2))
    :branch(sections) => :branch(sections.split_off(sections.size / 2))
  })
}

fn Section.of(take index: Index) -> Section {
  start = match index {
    :leaf(conditions) => copy conditions[0]
    :branch(sections) => copy sections[0].start
  }

  Section { start, outline: index.outline(), index }
}

fn Index.outline(self) -> Outline? {
  claim @fits(result)

  match self {
    :leaf(conditions) => {
      var outline = Outline.of(try conditions.first())
      for at in 1..conditions.size {
        invariant every done in 0..at { outline.fits(conditions[done]) }

        if not outline.widen(Outline.of(conditions[at])) { return none }
      }

      outline
    }
    :branch(sections) => {
      var outline = try (try sections.first()).outline
      for at in 1..sections.size {
        invariant every done in 0..at { sections[done].index.fits(outline) }

        if not (sections[at].outline is some(other) and outline.widen(other)) { return none }
      }

      outline
    }
  }
}

// Indexing a condition takes about as long as looking at it this many times.
const searches_to_pay_off = 64

// An index for conditions that may never be searched. New ones are only kept in `pending`, which a
// search has to go through. Each search indexes a share of them, so many searches cost little more
// than if all had been indexed, and a few little more than if none had.
pub type LazyIndex {
  pub readonly indexed: Index = Index.new(),
  pub readonly pending: Set<Condition> = Set(),
}

pub spec fn LazyIndex.count(self, condition: Condition) -> Int {
  @indexed.count(condition) + if @pending.has(condition) { 1 } else { 0 }
}

pub fn LazyIndex.new() -> LazyIndex { LazyIndex {} }

pub fn LazyIndex.add(edit self, condition: Condition) { @pending.add(condition) }

pub fn LazyIndex.remove(edit self, condition: Condition) {
  if not @pending.swap_remove(condition) { @indexed.remove(condition) }
}

// Indexes the urgent conditions, and a share of the others. That's spread evenly, since the newest
// are often the next to go.
pub fn LazyIndex.catch_up(edit self, urgent: [Condition]) {
  claim every condition: Condition { @count(condition) == (old self).count(condition) }
  claim every condition in @pending { (old @pending).has(condition) and not urgent.has(condition) }

  share = List.filled_by(
    @pending.size / searches_to_pay_off,
    step => copy @pending.key_at(@pending.size - (step + 1) * searches_to_pay_off),
  )

  for condition in share + urgent {
    if @pending.swap_remove(condition) { @indexed.add(condition) }
  }
}
