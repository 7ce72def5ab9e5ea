// Drawings of an offer's shares. Each has a key that gives the same figures in words.
import ../../src/model/offer { Vote }
import ../../src/reports { Line, Report }
import ./words

// The sellers fill the bar from its start, and have to get past the middle.
pub view VoteBar(offer: Report) {
  live tally = offer.tally

  <figure class="vote-bar">
    <div class="bar halved" aria-hidden="true">
      for line in offer.lines.sorted_by(it => place(it.vote)) {
        <Segment kind={kind_of(line.vote)} name={line.name} count={line.shares}/>
      }
    </div>
    <figcaption class="key">
      <Key kind="sell" label="Sell" count={@tally.selling}/>
      <Key kind="open" label="Not voted" count={@tally.unvoted}/>
      <Key kind="keep" label="Keep" count={@tally.keeping}/>
    </figcaption>
  </figure>
}

// The whole bar is the shares that are being sold.
pub view CoverBar(offer: Report) {
  live buyout = offer.buyout

  <figure class="cover-bar">
    <div class="bar" aria-hidden="true">
      for line in offer.lines if line.pledged > 0 {
        <Segment kind="keep" name={line.name} count={line.pledged}/>
      }
      if @buyout.uncovered > 0 {
        <Segment kind="open" name="Uncovered" count={@buyout.uncovered}/>
      }
    </div>
    <figcaption class="key">
      <Key kind="keep" label="Pledged" count={@buyout.covered}/>
      <Key kind="open" label="Uncovered" count={@buyout.uncovered}/>
    </figcaption>
  </figure>
}

table place(vote: Vote?) -> Int {
  some(:sell) => 0
  none        => 1
  some(:keep) => 2
}

table kind_of(vote: Vote?) -> HtmlName {
  some(:sell) => "sell"
  none        => "open"
  some(:keep) => "keep"
}

view Segment(kind: HtmlName, name: Str, count: Int) {
  <div class="segment {kind}" style.flex-grow={count} data-tip="{name}: {words.shares(count)}">
    <span>{name}</span>
  </div>
}

view Key(kind: HtmlName, label: Str, count: Int) {
  <span><i class="swatch {kind}"></i>"{label} " <b>{count.with_commas()}</b></span>
}
