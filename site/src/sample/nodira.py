# Homework 6: a morning at Chorsu bazaar
# A stall is a pair, such as ("non", 4000).

def read_stalls(path):
    stalls = []
    with open(path) as file:
        for line in file:
            item, price = line.split(",")
            stalls.append((item, int(price)))
    return stalls

def sort_by_price(stalls):
    if len(stalls) < 2:
        return stalls
    pivot = stalls[0]
    cheaper = [s for s in stalls[1:] if s[1] < pivot[1]]
    dearer = [s for s in stalls[1:] if s[1] >= pivot[1]]
    return sort_by_price(cheaper) + [pivot] + sort_by_price(dearer)

def median_price(stalls):
    _, prices = zip(*sort_by_price(stalls))
    low, high = (len(prices) - 1) // 2, len(prices) // 2
    return sum(prices[low:high + 1]) // (high - low + 1)

def format_sum(amount):
    return format(amount, "_").replace("_", " ") + " so'm"

def fill_basket(stalls, budget):
    spent, chosen = 0, {}
    for item, price in sort_by_price(stalls):
        # Two stalls may sell the same thing.
        if item in chosen or spent + price > budget:
            continue
        chosen[item] = price
        spent = sum(chosen.values())
    return list(chosen.keys())

if __name__ == "__main__":
    stalls = read_stalls("chorsu.csv")
    print("Median:", format_sum(median_price(stalls)))
    print("Basket:", fill_basket(stalls, 50000))
