// The labels as they stand.
import ./labels { Notebook }
import ./samples

pub var notebook = Notebook(samples.first_labels)
