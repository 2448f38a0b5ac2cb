// What each consumer has received. It's the consumer's own memory and no broker's, so it outlasts
// cancellations, moves and crashes.

// A busy consumer receives many events in a row, so each id takes one bit of a word.
pub type Receipts { words: Map<Text, Map<Int, u64>> = Map() }

pub fn Receipts.new() -> Receipts {
  claim every consumer: Text, id: Size { not result.has(consumer, id) }

  Receipts {}
}

fn bit_of(id: Size) -> u64 { u64(1) << (id % 64) }

pub fn Receipts.has(self, consumer: Str, id: Size) -> Bool {
  @words.get(consumer) is some(words)
    and words.get(id / 64) is some(word)
    and (word & bit_of(id)) != 0
}

// Returns whether the event is new to this consumer.
pub fn Receipts.accept(edit self, consumer: Str, id: Size) -> Bool {
  claim result == not (old self).has(consumer, id)

  // Nothing is forgotten, and no other consumer or event is counted as received.
  claim every name: Text, other: Size {
    @has(name, other) == ((old self).has(name, other) or (name == consumer and other == id))
  }

  edit word = @words.get_or_insert(consumer, Map()).get_or_insert(id / 64, 0)
  is_new = (word & bit_of(id)) == 0
  word |= bit_of(id)
  is_new
}
