// However the ratio changes, two lists that don't run out keep the proportion that it gives them.

import random
import weave { Layout }

import ./helpers { layout_of, ratio }

// How many positions each list's count may be off by.
const few = 3

// The first lists never run out. The others may do anything.
const steady_count = 5

// Returns some shares that come in groups of equal ones.
fn random_shares(edit rng: random.Rng, count: Size, scale: Int) -> List<Int> {
  var shares = List<Int>(), share = 1
  for at in 0..count {
    if at == 0 or rng.below(if at < steady_count { 2 } else { 12 }) == 0 {
      share = scale * [1, 1, 2, 3, 5, 15, 40][rng.below(7)] + rng.below(2)
    }

    shares.push(share)
  }

  shares
}

// Checks each stretch of these positions, going by the ratio that favors `own` most over `other`.
fn check_proportion(sources: [Int], ratios: [List<Int>], own: Int, other: Int) {
  var p: i128 = 0, q: i128 = 1
  for shares in ratios {
    if shares[own] * q > shares[other] * p {
      p = shares[own]
      q = shares[other]
    }
  }

  // This is the most that `own` is ahead by, in any stretch that ends here.
  var lead: i128 = 0
  for source in sources {
    if source == own { lead += q }
    if source == other { lead = max(lead - p, 0) }
    expect lead <= few * (p + q)
  }
}

fn check_proportions(layout: Layout, ratios: [List<Int>]) {
  sources =
    List.filled_by(layout.frozen(), at => layout.locate(at)?.source else panic("it's not there"))
  for own in 0..steady_count {
    for other in 0..steady_count {
      if own != other { check_proportion(sources, ratios, own, other) }
    }
  }
}

test "two lists that don't run out keep their proportion, whatever the others do" {
  var rng = random.new(each(0..40))
  is_tiny_change = each(true, false)
  are_refilled = each(false, true)
  count = steady_count + rng.below(40)
  scale = [1, 100, 1000, Size.largest() / 2000][rng.below(4)]
  first = random_shares(edit rng, count, scale)
  ratios = List.filled_by(2 + rng.below(2), _ => {
    if is_tiny_change {
      first.map(share => share + rng.below(2))
    } else {
      random_shares(edit rng, count, scale)
    }
  })

  others_size = if are_refilled { 0 } else { 10_000 }
  sizes = List.filled(steady_count, 10_000) + List.filled(count - steady_count, others_size)
  var layout = layout_of(sizes, ratio(ratios[0]))
  page_size = [1, 1, 2, 10][rng.below(4)]
  interval = 1 + rng.below(20)
  for page in 0..1200 / page_size {
    layout.set_pattern(ratio(ratios[page % ratios.size]))
    if are_refilled and page % interval == 0 {
      for source in steady_count..min(count, steady_count + 8) { layout.grow(source, 1) }
    }

    layout.freeze((page + 1) * page_size)
  }

  check_proportions(layout, ratios)
}

// The last list is empty, so its share changes nothing but how the others' turns are rounded.
test "rounding doesn't add up, though two lists' turns keep falling together" {
  share = each(50, 100, 300)
  scale = each(1, Size.largest() / 5000)
  shares = [share, share + 1, 1, 1, 1].map(own => own * scale)
  ratios = List.filled_by(2, page => shares[..] + [(7 + page) * scale])
  var layout = layout_of(List.filled(steady_count, 10_000) + [0], ratio(ratios[0]))
  for page in 0..4000 {
    layout.set_pattern(ratio(ratios[page % 2]))
    layout.freeze(2 * (page + 1))
  }

  check_proportions(layout, ratios)
}
