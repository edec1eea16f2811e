
2814509660 2188 7 2 1811
