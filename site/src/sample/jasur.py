# Homework 6: a morning at Chorsu bazaar
# A stall is a pair, such as ("non", 4000).

def read_stalls(path):
    stalls = []
    with open(path) as file:
        for line in file:
            item, price = line.split(",")
            stalls.append((item, int(price)))
    return stalls

def sort_by_price(s):
    n = len(s)
    for i in range(n):
        for j in range(n - i - 1):
            if s[j][1] > s[j + 1][1]:
                s[j], s[j + 1] = s[j + 1], s[j]
    return s

def median_price(s):
    return sort_by_price(s)[len(s) // 2][1]

def format_sum(x):
    return f"{x:,} so'm".replace(",", " ")

def fill_basket(s, budget):
    # Sorry, I had a late shift.
    pass

if __name__ == "__main__":
    stalls = read_stalls("chorsu.csv")
    print("Median:", format_sum(median_price(stalls)))
    print("Basket:", fill_basket(stalls, 50000))
