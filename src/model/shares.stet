// Shares, and who holds them.
import ../../share/limits { max_shares }

pub type Shares = Int where 1 <= it <= max_shares, "Enter a whole number from 1 to 1,000,000."

// A pledge of 0 is no pledge.
pub type Pledge = Int where 0 <= it <= max_shares, "Enter a whole number of shares."

// Each owner's shares, by their account's id.
pub type Holdings = Map<Text, Shares>
