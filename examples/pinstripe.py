STRIPE = [1, 0, 0, 0, 0, 0, 0]


def pattern(row, col):
    twill = (col + row) % 4 < 2
    return twill or STRIPE[col % len(STRIPE)]
