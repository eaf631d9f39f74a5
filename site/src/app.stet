// The Baas Have It: time one bleat, so that it swells through the flock and elects your sheepdog.
import ./field { Field }

view Page() {
  <main class="dark">
    <header><h1>"The Baas Have It"</h1></header>
    <Field/>
  </main>
}
