// The money that the gallery asks for and receives in an offer. The app only records it.
import ./terms { Money }

// Someone who pays or is paid. The buyer has no account.
pub type Party = buyer | owner(id: Text)

pub type Amount = Money where it >= 0.01, "Enter an amount of at least 0.01."

pub data Call { at: Moment, deadline: Moment }

pub data UndoneVoid { voided_at: Moment, restored_at: Moment }

// `voided_at` is the void that stands. The earlier ones are in `undone_voids`, oldest first.
pub data Receipt {
  payer: Party,
  amount: Amount,
  at: Moment,
  voided_at: Moment? = none,
  undone_voids: List<UndoneVoid> = [],
}

// The end of a buyout's call that these keepers didn't pay. A buyer's default closes the offer, so
// its record is that outcome. `costs` is what the call charged each owner, in the order of the
// offer's stakes. An earlier release didn't save that.
pub data Default { call: Call, at: Moment, keeper_ids: List<Text>, costs: List<Money>? = none }

// `call` is the one that stands. The receipts are from all of the offer's calls, oldest first.
pub data Payments { call: Call? = none, receipts: List<Receipt> = [], defaults: List<Default> = [] }

pub fn Payments.have_begun(self) -> Bool { @call is not none or not @defaults.is_empty() }

pub fn Receipt.cents(self) -> Int {
  if @voided_at is none { @amount.units } else { 0 }
}

pub fn Payments.paid_by(self, payer: Party) -> Money {
  Money.units(@receipts.sum(it => if it.payer == payer { it.cents() } else { 0 }))
}

// Each step adds one to this, so a screen that has the same number shows the latest payments.
pub fn Payments.step_count(self) -> Int {
  // A default holds the call that it ended, and a restoration the void that it undid. So each of
  // those stands for two steps.
  (defaults, restorations) = (@defaults.size, @receipts.sum(it => it.undone_voids.size))
  calls = defaults + if @call is none { 0 } else { 1 }
  voids = restorations + @receipts.count(it => it.voided_at is not none)
  calls + @receipts.size + voids + restorations + defaults
}
