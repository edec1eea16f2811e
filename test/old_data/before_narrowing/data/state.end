
3400285636 2643 10 2 2021
