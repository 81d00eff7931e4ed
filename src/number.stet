// Heights, and every number that a layout works out. They're exact decimals, so a height that was
// supplied as 4.35 rounds as a person would round it.
pub type Number = Decimal(6)
