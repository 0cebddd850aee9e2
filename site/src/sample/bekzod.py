# Homework 6: a morning at Chorsu bazaar
# A stall is a pair, such as ("non", 4000).

def read_stalls(path):
    stalls = []
    with open(path) as file:
        for line in file:
            item, price = line.split(",")
            stalls.append((item, int(price)))
    return stalls

def format_sum(pul):
    raqamlar=str(pul)
    natija=''
    sanoq=0
    for k in range(len(raqamlar)-1,-1,-1):
        natija=raqamlar[k]+natija
        sanoq=sanoq+1

        # har uchta raqamdan keyin joy tashlaymiz
        if sanoq==3 and not k==0:
            natija=' '+natija
            sanoq=0
    return natija+' sum'

def sort_by_price(rasta):
    soni = len(rasta)
    for a in range(soni):
        for b in range(soni - a - 1):
            if rasta[b][1] > rasta[b + 1][1]:
                rasta[b], rasta[b + 1] = rasta[b + 1], rasta[b]
    return rasta

def median_price(rasta):
    tartib=sort_by_price(rasta[:])
    orta=int(len(tartib)/2)  # o'rtasini topamiz
    if len(tartib)%2!=1:
        jami=tartib[orta][1]+tartib[orta-1][1]
        return int(jami*0.5)
    return tartib[orta][1]

def fill_basket(rasta, pul):
    savat=list()
    navbat=sort_by_price(rasta)
    while navbat and navbat[0][1]<=pul:
        nomi,narxi=navbat.pop(0)
        savat.append(nomi)
        pul-=narxi
    return savat

if __name__ == "__main__":
    stalls = read_stalls("chorsu.csv")
    print("Median:", format_sum(median_price(stalls)))
    print("Basket:", fill_basket(stalls, 50000))
