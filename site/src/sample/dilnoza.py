# Homework 6: a morning at Chorsu bazaar
# A stall is a pair, such as ("non", 4000).

def read_stalls(path):
    stalls = []
    with open(path) as file:
        for line in file:
            item, price = line.split(",")
            stalls.append((item, int(price)))
    return stalls

def sort_by_price(stalls):
    size = len(stalls)
    for turn in range(size):
        for k in range(size - turn - 1):
            if stalls[k][1] > stalls[k + 1][1]:
                stalls[k], stalls[k + 1] = stalls[k + 1], stalls[k]
    return stalls

def median_price(stalls):
    prices = [price for _, price in sort_by_price(stalls)]
    half = len(prices) // 2
    return (prices[half] + prices[~half]) // 2

def format_sum(amount):
    # Kamola and I wrote this one together, as you allowed.
    groups = []
    while amount >= 1000:
        amount, rest = divmod(amount, 1000)
        groups.insert(0, str(rest).zfill(3))
    groups.insert(0, str(amount))
    return " ".join(groups) + " so'm"

def fill_basket(stalls, budget):
    bought = []
    for item, price in sort_by_price(stalls):
        budget -= price
        if budget < 0:
            break
        bought.append(item)
    return bought

if __name__ == "__main__":
    stalls = read_stalls("chorsu.csv")
    print("Median:", format_sum(median_price(stalls)))
    print("Basket:", fill_basket(stalls, 50000))
