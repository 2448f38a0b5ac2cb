// Small conditions, events and faults for tests, with a plain model of what the conditions mean.
import random
import ./conditions { Clause, Condition, Event, Number, Publication, Range, Test, Value }
import ./network { Faults }
import ./subscriptions { Subscription }

pub type Price = Int where 0 <= it <= 4

pub table Region | text: Str {
  blank          | ""
  eu             | "eu"
  eu_west        | "eu-west"
  eu_east        | "eu-east"
  us             | "us"
}

pub type RegionWish = anywhere | only(Region) | under(Region)

// The two prices may come in either order.
pub data Wish { prices: (Price, Price)?, region: RegionWish }

pub data Offer { price: Price?, region: Region? }

pub fn number(whole: Int) -> Number { Number.units(whole * 1_000_000) }

pub fn prices(low: Int, high: Int) -> Condition {
  and_also(Condition.everything(), "price", :between(Range {
    low: number(low),
    high: number(high),
  }))
}

pub fn for_prices(low: Int, high: Int) -> Subscription { Subscription.of([prices(low, high)]) }

pub fn and_also(condition: Condition, field: Str, test: Test) -> Condition {
  condition.narrowed(Clause { field, test }) else panic("the sample contradicts itself")
}

pub fn Wish.condition(self) -> Condition {
  priced = if @prices is some((a, b)) {
    prices(min(a, b), max(a, b))
  } else {
    Condition.everything()
  }

  match @region {
    :anywhere => priced
    :only(region) => and_also(priced, "region", :exactly(region.text))
    :under(region) => and_also(priced, "region", :prefix(region.text))
  }
}

pub fn Offer.event(self, name: Str) -> Event {
  var fields = Map<Text, Value>()
  if @price is some(price) { fields["price"] = :number(number(price)) }
  if @region is some(region) { fields["region"] = :text(region.text) }
  Event { name, fields }
}

// It's named for its price, as in `e3`.
pub fn priced(price: Price) -> Frozen<Event> {
  Frozen.of(Offer { price, region: none }.event("e{price}"))
}

// For brokers and queues, which pass ids on without looking at them.
pub fn published(price: Price) -> Publication { Publication { id: 0, event: priced(price) } }

pub fn bad_links(seed: Int) -> Faults { Faults { loss: 30, repeat: 30, delay: 8, seed } }

fn Wish.allows(self, price: Int?, region: Str?) -> Bool {
  if @prices is some((a, b)) {
    if not (price is some(n) and (a <= n <= b or b <= n <= a)) { return false }
  }

  match @region {
    :anywhere => true
    :only(wanted) => region == wanted.text
    :under(start) => region is some(text) and text.starts_with(start.text)
  }
}

pub fn Wish.wants(self, offer: Offer) -> Bool {
  if offer.region is some(region) {
    @allows(offer.price, region.text)
  } else {
    @allows(offer.price, none)
  }
}

// Decides by trying every event that could tell two wishes apart.
pub fn Wish.includes(self, other: Wish) -> Bool {
  amounts: List<Int?> = [none, 0, 1, 2, 3, 4]
  for price in amounts {
    if other.allows(price, none) and not @allows(price, none) { return false }
    for region in Region.all {
      for text in ["{region.text}", "{region.text}!"] {
        if other.allows(price, text) and not @allows(price, text) { return false }
      }
    }
  }

  true
}

// The conditions of the wishes that no other strictly includes.
pub fn broadest(wishes: [Wish]) -> Set<Condition> {
  kept = wishes.filter(a => not wishes.any(b => b.includes(a) and not a.includes(b)))
  Set.of(kept.map(wish => wish.condition()))
}

fn draw_text(edit rng: random.Rng) -> Text {
  letters: List<Text> = ["a", "b", "é", "è"]
  List.filled_by(1 + rng.below(4), _ => letters[rng.below(letters.size)]).join("")
}

// There are far more of these than of wishes, and most test the same fields, so that an index of
// them has many sections with outlines.
pub fn draw_condition(edit rng: random.Rng) -> Condition {
  low = rng.below(60)
  priced = prices(low, low + rng.below(12))
  match rng.below(12) {
    0..=2 => priced
    3..=7 => and_also(priced, "region", :exactly(draw_text(edit rng)))
    8 | 9 => and_also(priced, "region", :prefix(draw_text(edit rng)))
    10 => and_also(Condition.everything(), "region", :exactly(draw_text(edit rng)))
    else => and_also(priced, "region", :between(Range { low: number(low), high: number(low) }))
  }
}
