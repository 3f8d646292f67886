// The customers' orders. No two ask for the same weight, so a weight names an order.
//
// Every deal can make each of these weights. So orders are drawn without looking at the sacks, and
// an order's arrival is no evidence about them. A new row has to keep that true.

pub table Order | pounds: Int | coins: Int {
  baker         | 10          | 3
  brewer        | 11          | 3
  cook          | 12          | 3
  dyer          | 13          | 3
  apothecary    | 14          | 4
  innkeeper     | 15          | 4
  perfumer      | 16          | 4
  abbot         | 17          | 4
  captain       | 18          | 5
  envoy         | 19          | 5
  vizier        | 20          | 5
  sultana       | 21          | 5
}

// What a wrong claim costs, in coins.
pub const fine = 2
