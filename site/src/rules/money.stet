// Land is priced in whole dollars. The limit keeps every total far from overflow.
pub type Dollars = Int where 0 <= it <= 10_000_000_000, "Give whole dollars, up to 10 billion."
