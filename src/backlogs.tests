import ./samples { Price, for_prices, priced }

type Step = push(Price) | count(highest: Price)

test "each count is that of all the events, whatever was counted before" (steps: List<Step>) {
  var backlog = Backlog.new(), model = List<Price>()
  for step in steps {
    match step {
      :push(price) => {
        backlog.push(Publication { id: model.size, event: priced(price) })
        model.push(price)
      }
      :count(highest) =>
        expect backlog.count(for_prices(0, highest)) == model.count(price => price <= highest)
    }
  }
}
