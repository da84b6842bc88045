
2473031177 7506 10 2 3614
