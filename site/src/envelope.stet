// Decides whether a timber's true position is its clear best match.
//
// The chain is made of whichever timbers the visitor has dated, so it differs with the order that
// she takes them in, and there are too many orders to try. But each year of any chain lies between
// the narrowest and the widest ring that grew in that year. A timber that stands out against that
// whole envelope stands out against every chain.
import ./rings {
  Fit, Width, agreeing_among, chance_percent, least_overlap, match_percent, tolerance,
}
import ./timber { Timber }

pub data WidthRange { narrowest: Width, widest: Width }

// The range of each year, from the present back. A year that no timber covers could be any width.
pub fn around(oak: [Width], timbers: [Timber]) -> List<WidthRange> {
  years = max(oak.size, timbers.map(timber => timber.reach()).max() else 0)
  List.filled_by(years, ago => {
    var widths = timbers.filter_map(timber => timber.rings.get(ago - timber.offset()))
    if oak.get(ago) is some(width) { widths.push(width) }
    WidthRange { narrowest: widths.min() else 1, widest: widths.max() else 100 }
  })
}

// Whether these rings, starting `offset` years ago, are all inside the envelope.
pub fn holds(envelope: [WidthRange], widths: [Width], offset: Size) -> Bool {
  claim result == is_inside(envelope, widths, offset)

  if offset + widths.size > envelope.size { return false }
  for ring, width in widths {
    range = envelope[offset + ring]
    if width < range.narrowest or width > range.widest { return false }
  }

  true
}

pub spec fn is_inside(envelope: [WidthRange], widths: [Width], offset: Int) -> Bool {
  offset >= 0 and offset + widths.size <= envelope.size and every ring in 0..widths.size {
    envelope[offset + ring].narrowest <= widths[ring] <= envelope[offset + ring].widest
  }
}

// What's in a timber's favor at a position. At its true one, that's the rings which agree with
// everything in the range. At a false one it's the worst case, the rings which agree with anything.
fn counts(width: Width, range: WidthRange, is_true: Bool) -> Bool {
  if is_true {
    range.widest - tolerance <= width <= range.narrowest + tolerance
  } else {
    range.narrowest - tolerance <= width <= range.widest + tolerance
  }
}

// Of the timber's first `count` rings, at least this many agree with any chain in the envelope if
// the position is true, and at most this many if it's false.
spec fn bound(timber: Timber, envelope: [WidthRange], offset: Int, count: Int) -> Int {
  require count <= 0
    or (offset >= 0 and count <= timber.rings.size and offset + count <= envelope.size)

  if count <= 0 { return 0 }
  is_counted =
    counts(timber.rings[count - 1], envelope[offset + count - 1], offset == timber.offset())
  bound(timber, envelope, offset, count - 1) + (if is_counted { 1 } else { 0 })
}

spec fn is_telling(agreeing: Int, overlap: Int, is_true: Bool) -> Bool {
  overlap < least_overlap
    or if is_true {
      agreeing * 100 >= overlap * match_percent
    } else {
      agreeing * 100 <= overlap * chance_percent
    }
}

// The chain may end anywhere, so this covers every length of overlap.
spec fn is_clear_at(timber: Timber, envelope: [WidthRange], offset: Int) -> Bool {
  require offset >= 0

  every overlap in 0..=min(timber.rings.size, envelope.size - offset) {
    is_telling(bound(timber, envelope, offset, overlap), overlap, offset == timber.offset())
  }
}

pub spec fn is_clear(timber: Timber, envelope: [WidthRange]) -> Bool {
  every offset in 0..envelope.size { is_clear_at(timber, envelope, offset) }
}

fn stands_out_at(timber: Timber, envelope: [WidthRange], offset: Size) -> Bool {
  require offset < envelope.size
  claim result == is_clear_at(timber, envelope, offset)

  is_true = offset == timber.offset()
  var agreeing = 0
  for ring in 0..min(timber.rings.size, envelope.size - offset) {
    if counts(timber.rings[ring], envelope[offset + ring], is_true) { agreeing += 1 }
    fit = Fit { overlap: ring + 1, agreeing }
    if fit.overlap < least_overlap { continue }
    if not (if is_true { fit.is_match() } else { fit.is_chance() }) { return false }
  }

  true
}

pub fn stands_out(timber: Timber, envelope: [WidthRange]) -> Bool {
  claim result == is_clear(timber, envelope)

  for offset in 0..envelope.size {
    if not stands_out_at(timber, envelope, offset) { return false }
  }

  true
}

// A timber that's clear of the envelope matches any chain inside it at its true position, and does
// no better than chance anywhere else.
pub proof fn clear_of_any_chain(
  timber: Timber,
  envelope: [WidthRange],
  chain: [Width],
  offset: Size,
) {
  require is_clear(timber, envelope) and is_inside(envelope, chain, 0)

  spec fit = rings.compare(timber.rings, chain, offset)
  claim if fit.overlap >= least_overlap {
    if offset == timber.offset() { fit.is_match() } else { fit.is_chance() }
  }

  if fit.overlap >= least_overlap { prove is_clear_at(timber, envelope, offset) }
}
