
2011737137 5952 6 2 5426
