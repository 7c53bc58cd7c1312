// What the shop keeps on an order, after the cost of the product and its gifts.
import ./checkout { Purchase }
import ./money { Money }
import ./show { Product, Show }

pub data Margin { amount: Money, purchase: Purchase }
