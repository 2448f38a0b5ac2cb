test "each consumer accepts each event once, in any order" {
  var receipts = Receipts.new()
  ids: List<Size> = [1 << 40, 128, 64, 65, 63, 32, 0, 1, 127]
  for consumer in ["ann", "bo"] {
    for id in ids { expect receipts.accept(consumer, id) }
    for id in ids { expect not receipts.accept(consumer, id) }
  }
}
