# Homework 6: a morning at Chorsu bazaar
# A stall is a pair, such as ("non", 4000).

def read_stalls(path):
    stalls = []
    with open(path) as file:
        for line in file:
            item, price = line.split(",")
            stalls.append((item, int(price)))
    return stalls

def sort_by_price(ряды):
    # сортировка пузырьком
    n = len(ряды)
    for i in range(n):
        for j in range(n - i - 1):
            if ряды[j][1] > ряды[j + 1][1]:
                ряды[j], ряды[j + 1] = ряды[j + 1], ряды[j]
    return ряды

def median_price(ряды):
    итог = 0
    for ряд in ряды:
        итог += ряд[1]
    return итог // len(ряды)

def format_sum(сумма):
    текст = str(сумма)[::-1]
    части = [текст[i:i + 3] for i in range(0, len(текст), 3)]
    return " ".join(части)[::-1] + " сум"

def fill_basket(ряды, деньги):
    """Покупаем самое дешёвое."""
    расход, корзина = 0, {}
    for товар, цена in sort_by_price(ряды):
        if товар in корзина or расход + цена > деньги:
            continue
        корзина[товар] = цена
        расход = sum(
            корзина.values()
        )
    return list(корзина.keys())

if __name__ == "__main__":
    stalls = read_stalls("chorsu.csv")
    print("Median:", format_sum(median_price(stalls)))
    print("Basket:", fill_basket(stalls, 50000))
