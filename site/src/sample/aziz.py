# Homework 6: a morning at Chorsu bazaar
# A stall is a pair, such as ("non", 4000).

def read_stalls(path):
    stalls = []
    with open(path) as file:
        for line in file:
            item, price = line.split(",")
            stalls.append((item, int(price)))
    return stalls

def sort_by_price(stalls):
    n = len(stalls)
    for i in range(n):
        for j in range(n - i - 1):
            if stalls[j][1] > stalls[j + 1][1]:
                stalls[j], stalls[j + 1] = stalls[j + 1], stalls[j]
    return stalls

def median_price(stalls):
    ordered = sort_by_price(stalls[:])
    middle = int(len(ordered) / 2)
    if len(ordered) % 2 != 1:
        both = ordered[middle][1] + ordered[middle - 1][1]
        return int(both * 0.5)
    return ordered[middle][1]

def format_sum(amount):
    digits = str(amount)
    result = ""
    count = 0
    # Walk backwards, with a space after every third digit.
    for index in range(len(digits) - 1, -1, -1):
        result = digits[index] + result
        count = count + 1
        if count == 3 and not index == 0:
            result = " " + result
            count = 0
    return result + " so'm"

def fill_basket(stalls, budget):
    basket = []
    for stall in sort_by_price(stalls):
        if (stall[1] <= budget) == True:
            basket = basket + [stall[0]]
            budget = budget - stall[1]
    return basket

if __name__ == "__main__":
    stalls = read_stalls("chorsu.csv")
    print("Median:", format_sum(median_price(stalls)))
    print("Basket:", fill_basket(stalls, 50000))
