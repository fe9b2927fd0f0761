// The games that several tests share.

pub const village: [u8] = embed "../../examples/village.game"
pub const club: [u8] = embed "../../examples/club.game"

pub const lotto = """
  price: 2
  budget: 50%
  pool main: pick 6 of 49, bonus 1
  tier Six: 6 main shares 20%
  tier Bonus: 5 main and 1 main bonus pays 50,000
  tier Five: 5 main pays 1,500
  tier Four: 4 main pays 100
  tier Three: 3 main pays 25
  """

pub const hall = """
  name: Village Hall Lotto
  price: 2.00
  budget: 50%
  pool main: pick 4 of 23, bonus 1
  tier Jackpot: 4 main shares 20%
  tier Three and bonus: 3 main and 1 main bonus pays 500.00
  tier Three: 3 main pays 25.00
  """

// A test adds its own tiers to this one.
pub const four_of_twenty = "price: 1.00\nbudget: 50%\npool main: pick 4 of 20"

pub const one_of_ten = "price: 1\nbudget: 50%\npool main: pick 1 of 10\ntier Win: 1 main pays 5"
