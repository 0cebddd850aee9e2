# Homework 6: a morning at Chorsu bazaar
# A stall is a pair, such as ("non", 4000).

def read_stalls(path):
    stalls = []
    with open(path) as file:
        for line in file:
            item, price = line.split(",")
            stalls.append((item, int(price)))
    return stalls

def sort_by_price(stalls):
    """Cheapest first. Don't use sorted()."""
    pass

def median_price(stalls):
    pass

def format_sum(amount):
    """1250000 becomes "1 250 000 so'm"."""
    pass

def fill_basket(stalls, budget):
    """Buy as many different things as the budget allows."""
    pass

if __name__ == "__main__":
    stalls = read_stalls("chorsu.csv")
    print("Median:", format_sum(median_price(stalls)))
    print("Basket:", fill_basket(stalls, 50000))
