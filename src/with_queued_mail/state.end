
1261942023 24649 33 2 6219
