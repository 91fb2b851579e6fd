# A station with two platforms, which are reached through one throat. A freight line crosses it.
#
# A stopping train is through the throat in 20 s, and then stands at its platform. Run this as it
# is, and then with --whole-routes, where a train at a platform keeps the throat shut behind it.
sections Outer Inner P1 P2
entrances west yard

route to-1     from west over Outer Inner P1
route to-2     from west over Outer Inner P2
route crossing from yard over Outer

train Local   on to-1     at 0  for 10 10 120
train Express on to-2     at 5  for 10 10 60
train Freight on crossing at 25 for 15
