
3639217380 2340 8 2 1943
