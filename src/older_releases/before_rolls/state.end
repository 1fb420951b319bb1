
1083161180 29376 54 2 4962
