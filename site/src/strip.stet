// The bars of the strip that shows a group's spread across its contributors.
import ./rates { Rate, biggest_contributor }

// On a phone, a strip with more bars than this would have some too narrow to be drawn.
pub const max_bars = 60

// A bar of a strip stands for the contributors in `from..to`. Its height is that of the one at
// `tallest`.
pub data Bar { from: Size, to: Size, tallest: Size }

pub fn bars(spread: [Rate]) -> List<Bar> {
  require spread.size > 0
  claim result.size == min(spread.size, 60)
  claim if spread.size <= 60 {
    every at, bar in result { bar == Bar { from: at, to: at + 1, tallest: at } }
  }

  // They share out the contributors in order, and each has the height of one of its own.
  claim every bar in result { bar.from <= bar.tallest < bar.to <= spread.size }
  claim every at in 1..result.size { result[at].from == result[at - 1].to }

  // No contributor's hits are hidden behind a lower bar, and the biggest stands for its own.
  claim every at, contributor in spread {
    any bar in result {
      bar.from <= at < bar.to and spread[bar.tallest].hits >= contributor.hits
    }
  }

  claim any bar in result { bar.tallest == biggest_contributor(spread) }

  count = min(spread.size, max_bars)
  var found = List<Bar>(), from: Size = 0
  for at in 0..count {
    invariant from == at * spread.size / count
    invariant every done in 0..from {
      any bar in found {
        bar.from <= done < bar.to and spread[bar.tallest].hits >= spread[done].hits
      }
    }

    invariant if biggest_contributor(spread) < from {
      any bar in found { bar.tallest == biggest_contributor(spread) }
    }

    to = (at + 1) * spread.size / count
    found.push(Bar { from, to, tallest: from + biggest_contributor(spread[from..to]) })
    from = to
  }

  found
}
