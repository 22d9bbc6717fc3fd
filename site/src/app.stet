import ./advice
import ./drawing { Drawing }
import ./figure { Body, fit }
import ./fitting { Fitting }
import ./props { Shelf }
import ./scene { scene }

view Page() {
  <main class="flow">
    <h1>"Finding a Comfortable Seat"</h1>
    if advice.suggest(Fitting()) is some(next) {
      <Drawing scene={scene(next.setup, Shelf(), fit(Body {}, []))} label="A first seat to try"/>
    }
  </main>
}
