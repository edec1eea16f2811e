
2048670948 3231 12 2 2109
