// The texts that the page has.
import ./corpus { Corpus }
import ./samples

pub live texts: Corpus = samples.sources.map(source => corpus.index(source))
pub live word_count = @texts.sum(text => text.words.size)
