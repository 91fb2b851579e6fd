sections A B C
route eastbound from west over A B
route southbound from north over B C
train T1 on eastbound at 0 for 10
train T2 on southbound at 1 for 5
