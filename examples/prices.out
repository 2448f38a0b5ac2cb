[4] tables
  hub
    to paris: price < 100 and region starts_with "eu"
    to tokyo: nothing
  paris
    for ann: price < 100 and region starts_with "eu"
    for bo: price >= 10 and price <= 20 and region starts_with "eu-west"
    to hub: nothing
  tokyo
    to hub: price < 100 and region starts_with "eu"
[6] bo receives lamp with price = 12.5, region = "eu-west-1"
[23] bo receives vase with price = 19.99, region = "eu-west-2"
[25] tables
  hub
    to paris: price >= 10 and price <= 20 and region starts_with "eu-west"
    to tokyo: nothing
  paris
    for bo: price >= 10 and price <= 20 and region starts_with "eu-west"
    to hub: nothing
  tokyo
    to hub: price >= 10 and price <= 20 and region starts_with "eu-west"
