// The texts that the page has.
import ./corpus { Corpus }
import ./samples

pub live texts: Corpus = samples.sources.map(source => corpus.index(source))
pub live lengths: List<Size> = @texts.map(text => text.words.size)
pub live word_count = @lengths.sum()

pub fn title_at(position: Size) -> Text { @texts[position].source.title }
