// The second look: how often a group occurs in the whole collection, and how often it occurs once
// the contributor that gave it the most is left out.
import ./contributors { Unit }

// With fewer hits than this, it's no surprise if one contributor has most of them.
pub const min_hits_to_judge = 5

// A group's hits in some stretch of text, and the number of words in that stretch.
pub data Rate { hits: Size, words: Size }

// `spread` has each contributor's rate, and `biggest` is the position of the one that's left out.
pub data SecondLook { spread: List<Rate>, biggest: Size, whole: Rate, without: Rate }

// A group leans on a contributor that has more than half of its hits. It's mostly that one's if
// its rate also falls by more than half without it.
pub type Verdict = nothing_to_compare | too_few | shared | leans | mostly_one

pub fn Verdict.label(self, unit: Unit) -> Text {
  match self {
    :nothing_to_compare => "No other {unit.noun}"
    :too_few => "Too few to judge"
    :shared => "No {unit.noun} dominates"
    :leans => "Leans on one {unit.noun}"
    :mostly_one => "Mostly one {unit.noun}"
  }
}

pub fn second_look(take spread: List<Rate>) -> SecondLook {
  require spread.size > 0
  claim result.spread == spread and result.biggest < spread.size
  claim result.whole.hits == spread.sum(rate => rate.hits)
  claim result.whole.words == spread.sum(rate => rate.words)

  // The contributor that's left out has the most hits, and the fewest words of those that do.
  claim every rate in spread {
    left_out = spread[result.biggest]
    rate.hits < left_out.hits or (rate.hits == left_out.hits and rate.words >= left_out.words)
  }

  // Of those that tie in both, it's the first.
  claim not spread[..result.biggest].has(spread[result.biggest])

  // The second rate is that of a collection which never had that contributor, in hits and in words.
  claim result.without.hits == spread.without(result.biggest).sum(rate => rate.hits)
  claim result.without.words == spread.without(result.biggest).sum(rate => rate.words)

  biggest = biggest_contributor(spread)
  whole = Rate { hits: spread.sum(rate => rate.hits), words: spread.sum(rate => rate.words) }
  left_out = spread[biggest]
  without = Rate { hits: whole.hits - left_out.hits, words: whole.words - left_out.words }
  SecondLook { spread, biggest, whole, without }
}

// In a tie, leaving out the one with fewer words gives the lower rate, which is the harder test.
pub fn biggest_contributor(spread: [Rate]) -> Size {
  spread.find_max_by(rate => (rate.hits, -rate.words)) else panic("there are no contributors")
}

pub fn verdict(whole: Rate, without: Rate) -> Verdict {
  require without.hits <= whole.hits and without.words <= whole.words
  spec is_judged = without.words > 0 and whole.hits >= 5
  spec has_majority = 2 * (whole.hits - without.hits) > whole.hits

  // A group with most of its hits from one contributor never goes unmarked, and no other is marked.
  claim (result is :leans | :mostly_one) == (is_judged and has_majority)

  // The strongest warning is for a rate that falls by more than half, and not for sheer length.
  claim (result is :mostly_one)
    == (is_judged and 2 * without.hits * whole.words < whole.hits * without.words)

  // She's never told that none dominates when one does, or when there's too little to go on.
  claim (result is :shared) == (is_judged and not has_majority)
  claim (result is :nothing_to_compare) == (without.words == 0)

  if without.words == 0 { return :nothing_to_compare }
  if whole.hits < min_hits_to_judge { return :too_few }
  if 2 * without.hits >= whole.hits { return :shared }
  is_halved = 2 * i128(without.hits) * whole.words < i128(whole.hits) * without.words
  if is_halved { :mostly_one } else { :leans }
}

pub fn SecondLook.verdict(self) -> Verdict { verdict(@whole, @without) }

pub fn SecondLook.biggest_hits(self) -> Size { @spread[@biggest].hits }

pub fn SecondLook.contributors_with_hits(self) -> Int { @spread.count(rate => rate.hits > 0) }

// There's no rate where there are no words, which isn't the same as a rate of zero.
pub fn Rate.per_thousand(self) -> F64? {
  claim (result is none) == (@words == 0)

  // At this rate, those words give back those hits.
  claim if result is some(rate) and @hits <= 1_000_000_000 {
    (rate * F64(@words) / 1000.0 - F64(@hits)).abs() <= 0.001
  }

  if @words == 0 { return none }
  F64(@hits) * 1000.0 / F64(@words)
}
