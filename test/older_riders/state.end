
500513057 67024 52 2 3721
