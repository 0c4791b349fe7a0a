// Bars seen from the side. Lengths are to scale with each other, and so are diameters.
import ../../share/cutting { Shaft, Split, Stock }
import ../../share/sizes { Millimeters, mm }
import ../../src/bars { PastCut }

fn percent(part: Millimeters, whole: Millimeters) -> F64 {
  (F64(part) / F64(whole) * 1000.0).round() / 10.0
}

// Shows where a bar would be sawn, and the shaft that's inside the piece, if that's known.
pub view SplitDrawing(stock: Stock, split: Split, shaft: Shaft? = none) {
  <figure class="drawing">
    <div class="bar" aria-hidden="true">
      <div class="piece" style.width="{percent(split.piece, stock.length)}%">
        if shaft is some(finished) {
          <div
            class="shaft"
            style.width="{percent(finished.length, split.piece)}%"
            style.height="{percent(finished.diameter, stock.diameter)}%"
          ></div>
        }
      </div>
      if split.sawn_away > 0 { <div class="saw"></div> }
      if split.remainder > 0 {
        <div class="steel" style.width="{percent(split.remainder, stock.length)}%"></div>
      }
    </div>
    <figcaption>
      if shaft is not none { <span><i class="shaft"></i>"Shaft"</span> }
      if split.sawn_away > 0 {
        <span><i class="piece"></i>"Piece {mm(split.piece)}"</span>
        <span><i class="saw"></i>"Saw {mm(split.sawn_away)}"</span>
      } else {
        <span><i class="piece"></i>"The whole bar, {mm(split.piece)}, with no cut"</span>
      }
      if split.remainder > 0 {
        <span><i class="steel"></i>"{mm(split.remainder)} stays listed"</span>
      }
    </figcaption>
  </figure>
}

// Shows what's left of a bar, after the outlines of the pieces that have been granted from it.
pub view BarDrawing(stock: Stock, cuts: [PastCut]) {
  live granted = cuts.sum(cut => cut.piece)
  live sawn_away = cuts.sum(cut => cut.sawn_away)
  live whole = stock.length + @granted + @sawn_away

  <figure class="drawing">
    <div class="bar large" aria-hidden="true">
      for i, cut in cuts key i {
        <div class="gone" style.width="{percent(cut.piece, @whole)}%"></div>
        if cut.sawn_away > 0 { <div class="saw"></div> }
      }
      if stock.length > 0 {
        <div class="steel" style.width="{percent(stock.length, @whole)}%"></div>
      }
    </div>
    <figcaption>
      if @granted > 0 { <span><i class="gone"></i>"{mm(@granted)} granted"</span> }
      if @sawn_away > 0 { <span><i class="saw"></i>"{mm(@sawn_away)} sawn away"</span> }
      <span><i class="steel"></i>"{mm(stock.length)} left"</span>
    </figcaption>
  </figure>
}
