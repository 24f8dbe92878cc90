
4020623845 24155 53 2 6175
