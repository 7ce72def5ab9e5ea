// An offer, and the owners' answers to it. They vote, and if most shares are for selling, the
// keepers may pledge to take over the sellers' shares. This file has what an offer holds. Its
// stages, and the methods that change it, are in this module's parts, in offer/.
import calls
import server/store
import ../../share/limits { longest_call, max_owners, shortest_call, shortest_reopening }
import ./dues
import ./payment { Amount, Call, Default, Party, Payments, Receipt, UndoneVoid }
import ./payouts
import ./rules
import ./shares { Holdings, Pledge, Shares }
import ./terms { Terms }

part offer/stages, offer/moves, offer/payment_steps

pub type Vote = sell | keep
pub type Outcome = sold | bought_out | declined | withdrawn | fell_through

// One owner's part in an offer. Whoever hasn't voted to sell is a keeper. `least_pledge` is what
// they had pledged when another keeper last defaulted.
pub data Stake {
  shares: Shares,
  vote: Vote? = none,
  pledged: Pledge = 0,
  has_passed: Bool = false,
  least_pledge: Pledge = 0,
  has_defaulted: Bool = false,
} where vote != :sell or pledged == 0

pub fn Stake.is_seller(self) -> Bool { @vote == :sell }

// Whether a buyout waits for this owner.
pub fn Stake.may_yet_pledge(self) -> Bool { not (@is_seller() or @has_passed or @has_defaulted) }

pub fn shares_offered(stake: Stake) -> Int {
  if stake.vote == :sell { stake.shares } else { 0 }
}

// `stakes` has every owner, by their account's id.
pub type Offer {
  pub readonly terms: Terms,
  pub readonly entered_at: Moment,
  pub readonly stakes: Map<Text, Stake>,
  pub readonly payments: Payments = Payments {},
} where stakes.size <= max_owners
  // The keepers never take more shares than the sellers have. All code that makes or changes an
  // offer has to prove this, and it's tested as one is read from the disk.
  claim @stakes.values().sum(it => it.pledged)
    <= @stakes.values().sum(it => if it.vote == :sell { it.shares } else { 0 })
  // So every receipt has someone to be refunded to.
  claim every receipt in @payments.receipts { receipt.payer is not :owner(id) or @stakes.has(id) }

pub Offer is store.Row

pub fn Offer.new(terms: Terms, holdings: Holdings, now: Moment) -> Offer {
  require holdings.size <= max_owners
  claim result.terms == terms and result.stakes.size == holdings.size
  claim every id, shares in holdings { result.stakes.get(id) == Stake { shares } }

  var stakes = Map<Text, Stake>()
  for id, count in holdings { stakes[id] = Stake { shares: count } }
  Offer { terms, entered_at: now, stakes }
}

// ## Counting its shares

pub fn Offer.total(self) -> Int { @stakes.values().sum(it => it.shares) }
pub fn Offer.selling(self) -> Int { @stakes.values().sum(shares_offered) }
pub fn Offer.covered(self) -> Int { @stakes.values().sum(it => it.pledged) }
pub fn Offer.uncovered(self) -> Int { @selling() - @covered() }

// The fewest shares that are more than half.
pub fn Offer.majority(self) -> Int { @total() / 2 + 1 }
