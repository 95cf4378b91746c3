// The files that couldn't be added. They're named in the dialog of texts and over the table, since
// she may close that while they're being read.
var sentences = List<Text>()

pub fn report(name: Str, reason: Str) { @sentences.push("{name} {reason}.") }

pub fn dismiss() { @sentences = [] }

pub view RefusedFiles(...div) {
  if not @sentences.is_empty() {
    <div class="refused" ...>
      <p>
        "“Your texts” couldn’t add {@sentences.size.with_noun("file", "files")}. "
        <button type="button" class="link" on.click={dismiss()}>"Dismiss"</button>
      </p>
      for i, sentence in @sentences key i { <p class="danger" role="alert">{sentence}</p> }
    </div>
  }
}
