import widgets/toasts
import ./desk
import ./leaf { Leaf }
import ./paints { Paints }
import ./reckoning { Reckoning }
import ./writing { Lettering }

view Page() {
  <main class="dark desk">
    <header class="title">
      <h1><Lettering text="The Kingdom"/> <Lettering text="in the Margin"/></h1>
      <p>"You were told to copy the chronicle. Nobody said that you couldn't draw it."</p>
    </header>
    <div class="paints">
      <Paints/>
      <p class="remark" role="status">{desk.remark}</p>
    </div>
    <div class="book">
      <Leaf chapter={desk.chapter} folio={desk.folio} sought={desk.tool.subject}/>
    </div>
    <aside class="reckoning"><Reckoning chapter={desk.chapter} folio={desk.folio}/></aside>
    <toasts.ToastList/>
  </main>
}
