# Three entrances, whose main routes each cross both of the others. If each held on to one section
# while it waited for its second, no train would ever move.
sections A B C
entrances west north east

route west-main  from west  over A B
route north-main from north over B C
route east-main  from east  over C A
route east-bay   from east  over C

train W1 on west-main  at 0  for 20
train N1 on north-main at 0  for 15
train E1 on east-main  at 0  for 10
train W2 on west-main  at 5  for 20
train E2 on east-bay   at 60 for 5
