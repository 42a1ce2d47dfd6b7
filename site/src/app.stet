import ./chronicle { Chapter }
import ./leaf { Leaf }
import ./writing { Lettering }

view Page() {
  <main class="dark desk">
    <header class="title">
      <h1><Lettering text="The Kingdom"/> <Lettering text="in the Margin"/></h1>
      <p>"You were told to copy the chronicle. Nobody said that you couldn't draw it."</p>
    </header>
    <div class="book"><Leaf chapter={:founding} folio={Chapter.founding.opening()}/></div>
  </main>
}
