import icons { Icon }
import ../desk
import ../outline

pub view Masthead() {
  <header>
    <h1>"Concordance " <em>"with a second look"</em></h1>
    <SearchForm/>
  </header>
}

view SearchForm() {
  var typed = desk.searched

  fn find() {
    desk.look_up(@typed)
    outline.unfold_all()
  }

  <form role="search" on.submit={find()}>
    <input
      aria-label="Word to find"
      placeholder="word, words, word*"
      autocomplete="off"
      autocapitalize="none"
      spellcheck="false"
      value={edit @typed}
    />
    <button class="ghost icon" aria-label="Find"><Icon name={icons.search}/></button>
  </form>
}
