// An offer's payments as the page shows them. Like reports.stet, this is only given the names.
import fields
import ../share/standing { Standing }
import ./model/debts { Debt }
import ./model/dues
import ./model/offer { Offer, Stage }
import ./model/payment { Call, Party, Payments, Receipt }
import ./model/terms { Money }
import ./reports { Names }

// The payments that a director is looking at. Passing this back keeps two directors from both
// recording the same money.
pub data Revision { artwork_id: Text, offer_number: Int, steps: Int }

// Someone whom the call that stands charges anything.
pub data DueLine { payer: Party, name: Text, is_me: Bool, charge: Money, paid: Money, left: Money }

pub DueLine is fields.Fields

pub data ReceiptLine { name: Text, is_me: Bool, receipt: Receipt }

pub data DefaultLine { at: Moment, names: List<Text> }

// `call` is the latest of the `calls`, unless a keeper's default ended that.
// The receipts are in the offer's order, so a receipt's place here is the one to void or restore.
pub data PaymentReport {
  revision: Revision,
  standing: Standing,
  call: Call?,
  dues: List<DueLine>,
  calls: List<Call>,
  receipts: List<ReceiptLine>,
  defaults: List<DefaultLine>,
}

// For a closed offer, `now` is when it closed.
pub fn report(
  names: Names,
  reader_id: Str,
  artwork_id: Str,
  number: Int,
  offer: Offer,
  stage: Stage,
  now: Moment,
) -> PaymentReport {
  Payments { call, receipts, defaults } = offer.payments
  PaymentReport {
    revision: Revision { artwork_id, offer_number: number, steps: offer.payments.step_count() },
    standing: dues.standing(offer, now),
    call,
    dues: due_lines(names, reader_id, offer),
    calls: defaults.map(it => it.call) + if call is some(latest) { [latest] } else { [] },
    receipts: receipts.map(receipt => ReceiptLine {
      name: name_of(names, offer, receipt.payer),
      is_me: receipt.payer == :owner(reader_id),
      receipt,
    }),
    defaults: default_lines(names, offer, stage, now),
  }
}

fn default_lines(names: Names, offer: Offer, stage: Stage, now: Moment) -> List<DefaultLine> {
  var lines = offer.payments.defaults.map(it => DefaultLine {
    at: it.at,
    names: it.keeper_ids.map(id => name_of(names, offer, :owner(id))),
  })

  if stage == :decided(:fell_through) {
    lines.push(DefaultLine { at: now, names: [offer.terms.buyer] })
  }

  lines
}

fn due_lines(names: Names, reader_id: Str, offer: Offer) -> List<DueLine> {
  if offer.payments.call is none { return [] }

  dues.dues(offer).filter(due => due.charge > 0).map(due => DueLine {
    payer: due.payer,
    name: name_of(names, offer, due.payer),
    is_me: due.payer == :owner(reader_id),
    charge: due.charge,
    paid: due.paid,
    left: due.left(),
  })
}

// `index` is the debt's place in its closed offer.
pub data DebtLine { index: Int, name: Text, is_me: Bool, debt: Debt }

pub DebtLine is fields.Fields

pub fn debt_lines(names: Names, reader_id: Str, offer: Offer, debts: [Debt]) -> List<DebtLine> {
  List.filled_by(debts.size, index => DebtLine {
    index,
    name: name_of(names, offer, debts[index].payee),
    is_me: debts[index].payee == :owner(reader_id),
    debt: debts[index],
  })
}

fn name_of(names: Names, offer: Offer, party: Party) -> Text {
  match party {
    :buyer => offer.terms.buyer
    :owner(id) => names.get(id) else ""
  }
}
