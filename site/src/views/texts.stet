// The dialog in which texts are added, renamed, given authors, set aside and deleted.
import ./add_form { AddForm }
import ./panel { Panel }
import ./shelf { Shelf }

pub view TextsDialog(on.close) {
  <Panel title="Texts" is_broad={true} on.close={on.close()}>
    <div class="halves"><AddForm/><Shelf/></div>
  </Panel>
}
