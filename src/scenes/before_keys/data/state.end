
185471632 2017 7 2 1385
