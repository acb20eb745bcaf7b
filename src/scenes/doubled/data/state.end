
2395165317 2183 5 2 1628
