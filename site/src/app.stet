import ./rules/game { Game }
import ./views/chamber { Chamber }

var current = Game(1, :lighthouse)

view Page() {
  <main>
    <h1>"The Reluctant Speaker"</h1>
    <Chamber division={@current.forecast()}/>
  </main>
}
