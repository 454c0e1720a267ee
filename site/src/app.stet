import site
import ./bath { Bath }

const config = site.Config { base: "./", wasm: ["site/src/art/ripples"] }

view Page() {
  <main>
    <h1>"Bathtub Harbor"</h1>
    <Bath/>
  </main>
}
