import site
import widgets/tooltips
import ./views/concordance { Concordance }
import ./views/masthead { Masthead }

const config = site.Config { base: "./" }

view Page() {
  <div class="page">
    <Masthead/>
    <main><Concordance/></main>
    <tooltips.Tooltips/>
  </div>
}
