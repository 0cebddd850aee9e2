# Homework 6: a morning at Chorsu bazaar
# A stall is a pair, such as ("non", 4000).

def read_stalls(path):
    stalls = []
    with open(path) as file:
        for line in file:
            item, price = line.split(",")
            stalls.append((item, int(price)))
    return stalls

def sort_by_price(stalls):
    # Bubble sort, from Tuesday's class
    n = len(stalls)
    for i in range(n):
        for j in range(n - i - 1):
            if stalls[j][1] > stalls[j + 1][1]:
                stalls[j], stalls[j + 1] = stalls[j + 1], stalls[j]
    return stalls

def median_price(stalls):
    rest = sort_by_price(list(stalls))
    while len(rest) > 2:
        rest = rest[1:-1]
    return (rest[0][1] + rest[-1][1]) // 2

def format_sum(amount):
    # Dilnoza and I wrote this one together, as you allowed.
    groups = []
    while amount >= 1000:
        amount, rest = divmod(amount, 1000)
        groups.insert(0, str(rest).zfill(3))
    groups.insert(0, str(amount))
    return " ".join(groups) + " so'm"

def fill_basket(stalls, budget):
    if not stalls:
        return []
    first, *others = sort_by_price(stalls)
    if first[1] > budget:
        return []
    return [first[0]] + fill_basket(others, budget - first[1])

if __name__ == "__main__":
    stalls = read_stalls("chorsu.csv")
    print("Median:", format_sum(median_price(stalls)))
    print("Basket:", fill_basket(stalls, 50000))
