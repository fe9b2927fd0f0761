# Pick four numbers out of 24. Four main balls are drawn, and then a bonus ball.
name: Village Hall Lotto
price: 2.00
budget: 50%

pool main: pick 4 of 24, bonus 1

tier Jackpot: 4 main shares 20%
tier Three and bonus: 3 main and 1 main bonus pays 500
tier Three: 3 main pays 25
tier Two: 2 main pays 2
