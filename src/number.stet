// Heights, and every number that a layout works out: how they're printed, and what messages say of
// their limits.
import ./mistake { Problem }

// They're exact decimals, so a height that was supplied as 4.35 rounds as a person would round it.
pub type Number = Decimal(6)

// What a message asks of a number that couldn't be read.
pub const digit_limits = "at most 12 digits and 6 decimals"

// Returns the number as it's printed when no decimals are asked for, such as 4.5 or 100.
pub fn Number.plain_text(self) -> Text { @text().without_trailing_zeros() }

pub fn too_large() -> Problem { Problem { message: "a number is too large" } }
