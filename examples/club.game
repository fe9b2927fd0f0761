# Holds back 1,250.00, and accepts a 1% chance that the prizes cost more than that and the takings.
price: 1.00
budget: 50%
risk: 1%
reserve: 1,250.00

pool main: pick 4 of 20

tier Jackpot: 4 main pays 1,000.00
tier Three: 3 main pays 10.00
tier Two: 2 main shares 10%
