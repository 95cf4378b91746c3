import icons { Icon }
import ../desk
import ../outline
import ./backup_buttons { BackupButtons }
import ./copy_menu { CopyMenu }
import ./method { MethodDialog }
import ./texts { TextsDialog }

pub view Masthead() {
  var shows_texts = false
  var shows_method = false

  <header>
    <h1>"Concordance " <em>"with a second look"</em></h1>
    <SearchForm/>
    <div class="actions">
      <button on.click={@shows_texts = true}>
        <Icon name={icons.library}/>"Your texts"
      </button>
      <button class="ghost" aria-label="How it counts" on.click={@shows_method = true}>
        <Icon name={icons.info}/> <span class="words">"How it counts"</span>
      </button>
      <CopyMenu/>
      <div class="backups"><BackupButtons/></div>
    </div>
  </header>
  if @shows_method { <MethodDialog on.close={@shows_method = false}/> }
  if @shows_texts { <TextsDialog on.close={@shows_texts = false}/> }
}

view SearchForm() {
  var typed = desk.searched

  fn find() {
    desk.look_up(@typed)
    outline.start_over()
  }

  <form role="search" on.submit={find()}>
    <input
      aria-label="Word to find"
      placeholder="word, words, word*"
      autocomplete="off"
      autocapitalize="none"
      spellcheck="false"
      value={edit @typed}
    />
    <button class="ghost icon" aria-label="Find"><Icon name={icons.search}/></button>
  </form>
}
