# Homework 6: a morning at Chorsu bazaar
# A stall is a pair, such as ("non", 4000).

def read_stalls(path):
    stalls = []
    with open(path) as file:
        for line in file:
            item, price = line.split(",")
            stalls.append((item, int(price)))
    return stalls

def sort_by_price(items):
    length = len(items)
    for i in range(length):
        for j in range(length - i - 1):
            if items[j][1] > items[j + 1][1]:
                items[j], items[j + 1] = items[j + 1], items[j]
    return items

def median_price(items):
    import statistics
    return int(statistics.median(dict(items).values()))

def format_sum(amount):
    return "%d so'm" % amount

def fill_basket(items, budget):
    return [name for name, cost in items if cost < budget]

if __name__ == "__main__":
    stalls = read_stalls("chorsu.csv")
    print("Median:", format_sum(median_price(stalls)))
    print("Basket:", fill_basket(stalls, 50000))
