import icons { Icon }
import widgets/dialog { Dialog }

// A dialog with a title and a button that closes it.
pub view Panel(title: Str, is_broad: Bool = false, on.close, children: view()) {
  <Dialog class="panel" class.broad={is_broad} aria-label={title} on.close={on.close()}>
    <header>
      <h2>{title}</h2>
      <button class="ghost icon" aria-label="Close" on.click={on.close()}>
        <Icon name={icons.x}/>
      </button>
    </header>
    children()
  </Dialog>
}
