import site
import ./views/concordance { Concordance }
import ./views/masthead { Masthead }

const config = site.Config { base: "./" }

view Page() {
  <div class="page">
    <Masthead/>
    <main><Concordance/></main>
  </div>
}
