// How far layers stretch once they're sewn together. Each section of a seam stops with its tightest
// layer, so slack in one section can't make up for another that won't give.
import ./units { Length }

// A run of one layer that stretches evenly: its length at rest, and pulled as far as it will go.
pub data Strip { length: Length, reach: Length }

// What's left of a strip without its first part.
pub fn Strip.after(self, first: Strip) -> Strip {
  Strip { length: @length - first.length, reach: @reach - first.reach }
}

// Where a strip lies along the seam. `earlier` is the reach of the strips before it.
data Span { from: Length, to: Length, reach: Length, earlier: Length }

// The part of a layer's reach that comes before a place inside the seam.
fn reach_before(spans: [Span], at: Length) -> Length {
  span = spans[spans.partition_point(earlier => earlier.to <= at)]
  part = span.reach.mul_div_decimal(at - span.from, span.to - span.from, :down)
    else panic("it's less than the whole")
  span.earlier + part
}

// Spreads a layer evenly along a seam whose length is `sewn`.
fn spread(layer: [Strip], sewn: Length) -> List<Span> {
  whole = layer.sum(strip => strip.length)
  var spans = List<Span>(), done: Length = 0, from: Length = 0, earlier: Length = 0
  for strip in layer {
    done += strip.length
    to = sewn.mul_div_decimal(done, whole, :half_even) else panic("a layer has some length")
    spans.push(Span { from, to, reach: strip.reach, earlier })
    earlier += strip.reach
    from = to
  }

  spans
}

// A layer's reach in each section. They're differences of running totals, so rounding loses
// nothing.
fn by_section(layer: [Strip], sewn: Length, cuts: [Length]) -> List<Length> {
  claim result.size == cuts.size + 1
  claim result.sum() == layer.sum(strip => strip.reach)

  spans = spread(layer, sewn)
  var sections = List<Length>(), done: Length = 0
  for at, cut in cuts {
    invariant sections.size == at and sections.sum() == done

    before_cut = reach_before(spans, cut)
    sections.push(before_cut - done)
    done = before_cut
  }

  sections.push(layer.sum(strip => strip.reach) - done)
  sections
}

fn tighter(sections: [Length], others: [Length]) -> List<Length> {
  require sections.size == others.size
  claim result.size == sections.size
  claim result.sum() <= sections.sum() and result.sum() <= others.sum()

  List.filled_by(sections.size, at => min(sections[at], others[at]))
}

// A section ends wherever a strip of any layer does.
pub fn reach_together(layers: [List<Strip>], sewn: Length) -> Length {
  claim every layer in layers { result <= layer.sum(strip => strip.reach) }

  var cuts = layers.flat_map(layer => spread(layer, sewn).map(span => span.to))
  cuts.retain(cut => 0 < cut < sewn)
  cuts.sort()
  cuts.dedup()

  var tightest = by_section(layers[0], sewn, cuts)
  for layer in layers[1..] { tightest = tighter(tightest, by_section(layer, sewn, cuts)) }

  tightest.sum()
}
