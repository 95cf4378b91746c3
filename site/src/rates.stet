// The second look: how often a group occurs in the whole collection, and how often it occurs once
// the text that gave it the most is left out. When an author is left out, each "text" here is all
// of one author's works.
import ./contributors { Unit }

// With fewer hits than this, it's no surprise if one text has most of them.
pub const min_hits_to_judge = 5

// On a phone, a strip with more bars than this would have some too narrow to be drawn.
pub const max_bars = 60

// A group's hits in some stretch of text, and the number of words in that stretch.
pub data Rate { hits: Size, words: Size }

// `spread` has a rate for each text, and `biggest` is the position of the one that's left out.
pub data SecondLook { spread: List<Rate>, biggest: Size, whole: Rate, without: Rate }

// A group leans on a text that has more than half of its hits. It's mostly that text's if its rate
// also falls by more than half without it.
pub type Verdict = nothing_to_compare | too_few | shared | leans | one_text

pub fn Verdict.label(self, unit: Unit) -> Text {
  match self {
    :nothing_to_compare => "No other {unit.noun}"
    :too_few => "Too few to judge"
    :shared => "No {unit.noun} dominates"
    :leans => "Leans on one {unit.noun}"
    :one_text => "Mostly one {unit.noun}"
  }
}

pub fn second_look(take spread: List<Rate>) -> SecondLook {
  require spread.size > 0
  claim result.spread == spread and result.biggest < spread.size
  claim result.whole.hits == spread.sum(text => text.hits)
  claim result.whole.words == spread.sum(text => text.words)

  // The text that's left out has the most hits, and is the shortest of those that do.
  claim every text in spread {
    left_out = spread[result.biggest]
    text.hits < left_out.hits or (text.hits == left_out.hits and text.words >= left_out.words)
  }

  // Of those that tie in both, it's the first.
  claim not spread[..result.biggest].has(spread[result.biggest])

  // The second rate is that of a collection which never had that text, in hits and in words.
  claim result.without.hits == spread.without(result.biggest).sum(text => text.hits)
  claim result.without.words == spread.without(result.biggest).sum(text => text.words)

  biggest = biggest_contributor(spread)
  whole = Rate { hits: spread.sum(text => text.hits), words: spread.sum(text => text.words) }
  left_out = spread[biggest]
  without = Rate { hits: whole.hits - left_out.hits, words: whole.words - left_out.words }
  SecondLook { spread, biggest, whole, without }
}

// In a tie, leaving out the shorter text gives the lower rate, which is the harder test.
fn biggest_contributor(spread: [Rate]) -> Size {
  spread.find_max_by(text => (text.hits, -text.words)) else panic("there are no texts")
}

// A bar of a strip stands for the texts in `from..to`, and has the height of the one at `tallest`.
pub data Bar { from: Size, to: Size, tallest: Size }

pub fn bars(spread: [Rate]) -> List<Bar> {
  require spread.size > 0
  claim result.size == min(spread.size, 60)
  claim if spread.size <= 60 {
    every at, bar in result { bar == Bar { from: at, to: at + 1, tallest: at } }
  }

  // They share out the texts in order, and each has the height of one of its own.
  claim every bar in result { bar.from <= bar.tallest < bar.to <= spread.size }
  claim every at in 1..result.size { result[at].from == result[at - 1].to }

  // No text's hits are hidden behind a lower bar, and the biggest contributor stands for its own.
  claim every at, text in spread {
    any bar in result {
      bar.from <= at < bar.to and spread[bar.tallest].hits >= text.hits
    }
  }

  claim any bar in result { bar.tallest == biggest_contributor(spread) }

  count = min(spread.size, max_bars)
  var found = List<Bar>(), from: Size = 0
  for at in 0..count {
    invariant from == at * spread.size / count
    invariant every done in 0..from {
      any bar in found {
        bar.from <= done < bar.to and spread[bar.tallest].hits >= spread[done].hits
      }
    }

    invariant if biggest_contributor(spread) < from {
      any bar in found { bar.tallest == biggest_contributor(spread) }
    }

    to = (at + 1) * spread.size / count
    found.push(Bar { from, to, tallest: from + biggest_contributor(spread[from..to]) })
    from = to
  }

  found
}

pub fn verdict(whole: Rate, without: Rate) -> Verdict {
  require without.hits <= whole.hits and without.words <= whole.words
  spec is_judged = without.words > 0 and whole.hits >= 5
  spec has_majority = 2 * (whole.hits - without.hits) > whole.hits

  // A group that has most of its hits in one text never goes unmarked, and no other is marked.
  claim (result is :leans | :one_text) == (is_judged and has_majority)

  // The strongest warning is for a rate that falls by more than half, and not for a long text.
  claim (result is :one_text)
    == (is_judged and 2 * without.hits * whole.words < whole.hits * without.words)

  // Nobody is told that no text dominates when one does, or when there's too little to go on.
  claim (result is :shared) == (is_judged and not has_majority)
  claim (result is :nothing_to_compare) == (without.words == 0)

  if without.words == 0 { return :nothing_to_compare }
  if whole.hits < min_hits_to_judge { return :too_few }
  if 2 * without.hits >= whole.hits { return :shared }
  is_halved = 2 * i128(without.hits) * whole.words < i128(whole.hits) * without.words
  if is_halved { :one_text } else { :leans }
}

pub fn SecondLook.verdict(self) -> Verdict { verdict(@whole, @without) }

pub fn SecondLook.biggest_hits(self) -> Size { @spread[@biggest].hits }

pub fn SecondLook.texts_with_hits(self) -> Int { @spread.count(text => text.hits > 0) }

// There's no rate where there are no words, which isn't the same as a rate of zero.
pub fn Rate.per_thousand(self) -> F64? {
  claim (result is none) == (@words == 0)

  // At this rate, those words give back those hits.
  claim if result is some(rate) and @hits <= 1_000_000_000 {
    (rate * F64(@words) / 1000.0 - F64(@hits)).abs() <= 0.001
  }

  if @words == 0 { return none }
  F64(@hits) * 1000.0 / F64(@words)
}

// A number as it's written. 12.70 has 1270 for its digits, and two decimals.
data Rounded { digits: Int, decimals: Size }

// A small rate gets more than two decimals, so that a rare word never seems to be absent. This uses
// whole numbers, since a float would round some halves up and others down.
fn Rate.rounded(self) -> Rounded {
  require @words > 0
  spec scaled_hits = 1000 * @hits * 10.power(result.decimals)

  // It's the hits per 1,000 words, to within half of its last digit. A half goes up.
  claim -@words < 2 * (result.digits * @words - scaled_hits) <= @words
  claim if @hits == 0 { result.digits == 0 } else { result.digits >= 10 }
  claim result.decimals == 2 or (result.decimals > 2 and 0 < scaled_hits < 100 * @words)

  var decimals: Size = 2, scaled = i128(@hits) * 1000 * 100
  while 0 < scaled < 10 * @words {
    invariant scaled == 1000 * @hits * 10.power(decimals)

    decimals += 1
    scaled *= 10
  }

  Rounded { digits: Int((2 * scaled + @words) / (2 * @words)), decimals }
}

// The rate as it's shown and copied out.
pub fn Rate.figure(self) -> Text {
  claim if @words == 0 { result == "—" }
  claim if @words > 0 { is_written_as(@rounded(), result) }

  if @words == 0 { return "—" }
  number = @rounded()
  digits = number.digits.zero_pad(number.decimals + 1)
  "{digits.first_bytes(digits.size - number.decimals)}.{digits.last_bytes(number.decimals)}"
}

spec fn is_written_as(number: Rounded, text: [u8]) -> Bool {
  point = text.size - number.decimals - 1
  point > 0
    and text[point] == '.'
    and parsed_int(text[..point] + text[point + 1..]) == some(number.digits)
}
