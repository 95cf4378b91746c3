// How a rate is written, wherever it's shown or copied out.
import ./rates { Rate }

// A number as it's written. 12.70 has 1270 for its digits, and two decimals.
data Rounded { digits: Int, decimals: Size }

// A small rate gets more than two decimals, so that a rare word never seems to be absent. This uses
// whole numbers, since a float would round some halves up and others down.
fn rounded(rate: Rate) -> Rounded {
  require rate.words > 0
  spec scaled_hits = 1000 * rate.hits * 10.power(result.decimals)

  // It's the hits per 1,000 words, to within half of its last digit. A half goes up.
  claim -rate.words < 2 * (result.digits * rate.words - scaled_hits) <= rate.words
  claim if rate.hits == 0 { result.digits == 0 } else { result.digits >= 10 }
  claim result.decimals == 2 or (result.decimals > 2 and 0 < scaled_hits < 100 * rate.words)

  var decimals: Size = 2, scaled = i128(rate.hits) * 1000 * 100
  while 0 < scaled < 10 * rate.words {
    invariant scaled == 1000 * rate.hits * 10.power(decimals)

    decimals += 1
    scaled *= 10
  }

  Rounded { digits: Int((2 * scaled + rate.words) / (2 * rate.words)), decimals }
}

pub fn of(rate: Rate) -> Text {
  claim if rate.words == 0 { result == "—" }
  claim if rate.words > 0 { is_written_as(rounded(rate), result) }

  if rate.words == 0 { return "—" }
  number = rounded(rate)
  digits = number.digits.zero_pad(number.decimals + 1)
  "{digits.first_bytes(digits.size - number.decimals)}.{digits.last_bytes(number.decimals)}"
}

spec fn is_written_as(number: Rounded, text: [u8]) -> Bool {
  point = text.size - number.decimals - 1
  point > 0
    and text[point] == '.'
    and parsed_int(text[..point] + text[point + 1..]) == some(number.digits)
}
