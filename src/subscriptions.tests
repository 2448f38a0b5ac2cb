import ./samples { Offer, Wish, broadest, prices }

test "covered and repeated alternatives are dropped, and those that touch aren't merged" {
  conditions = [prices(1, 2), prices(0, 5), prices(5, 9), prices(4, 6), prices(5, 9)]
  expect Subscription.of(conditions).alternatives == [prices(0, 5), prices(5, 9), prices(4, 6)]
}

test "a subscription keeps the broadest wishes, and matches what any of them wants" (
  wishes: List<Wish>,
  offer: Offer,
) {
  subscription = Subscription.of(wishes.map(wish => wish.condition()))
  expect Set.of(subscription.alternatives) == broadest(wishes)
  expect subscription.alternatives.size == broadest(wishes).size
  expect subscription.matches(offer.event("e")) == wishes.any(wish => wish.wants(offer))
}
