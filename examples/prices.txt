broker hub
broker paris under hub
broker tokyo under hub

subscribe ann at paris where price < 100 and region starts_with "eu"
subscribe bo at paris where price >= 10 and price <= 20 and region starts_with "eu-west"
settle
tables  # Ann's subscription covers Bo's, so only hers leaves Paris.

cancel ann
publish lamp at tokyo with price = 12.5, region = "eu-west-1"
settle
crash hub
publish desk at tokyo with price = 80, region = "eu-north"  # Nobody wants it, so it stays in Tokyo.
publish vase at tokyo with price = 19.99, region = "eu-west-2"
wait 10
restart hub
