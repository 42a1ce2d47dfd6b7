import icons { Icon }
import widgets/dialog
import widgets/tabs
import widgets/toasts
import ./book { Book }
import ./charters
import ./chronicle { Chapter }
import ./colophon { Colophon }
import ./desk
import ./folio { Folio }
import ./gazetteer { Gazetteer }
import ./help { Help }
import ./keys
import ./leaf { Leaf }
import ./paints { Paints }
import ./pen
import ./reckoning { Reckoning }
import ./ribbon { Ribbon }
import ./saves
import ./scrolling
import ./speech
import ./tools { Tool }
import ./unsaved { Unsaved }
import ./writing { Lettering }

// Whatever handler or task asks for it, a new print is left only where the cat stands.
claim never uses Folio.add_print except [Folio.leave_print, Book.open_at]

// Undo doesn't outlast a reload, so no work goes wholesale without a yes.
claim before desk.start_afresh() { dialog.confirm returned true }

claim never uses Folio.redraw except [
  Tool.apply,
  Book.open_at,
  desk.undo,
  desk.redo,
  desk.start_afresh,
]

view Page() {
  live standings = charters.standings(saves.book)

  <main
    class="dark desk"
    style.min-height="{scrolling.least_desk_height}px"
    on.keydown={keys.press(event)}
  >
    <header class="title">
      <h1><Lettering text="The Kingdom"/> <Lettering text="in the Margin"/></h1>
      <p>"You were told to copy the chronicle. Nobody said that you couldn't draw it."</p>
    </header>
    if saves.trouble is some(trouble) { <Unsaved trouble={trouble}/> }
    <div class="paints">
      <Paints/>
      <p class="remark" role="status">{speech.remark}</p>
    </div>
    <div class="book">
      <tabs.Tabs
        id="pages"
        aria-label="Pages"
        items={Chapter.all}
        selected={desk.chapter}
        on.select={desk.turn_to(value)}
      >
        view label(chapter) {
          <Ribbon chapter={chapter} standing={@standings[Int(chapter)]}/>
        }
      </tabs.Tabs>
      <tabs.Panel id="pages">
        <Leaf
          key={desk.chapter}
          chapter={desk.chapter}
          folio={desk.folio}
          sought={pen.tool.subject}
        />
      </tabs.Panel>
    </div>
    <aside class="reckoning">
      <Reckoning chapter={desk.chapter} folio={desk.folio}/>
      <Colophon leaves={charters.colophon_gold(@standings)}/>
      <Gazetteer plots={desk.folio.plots}/>
      <div class="actions">
        <Help/>
        <button on.click={Window.print()}><Icon name={icons.printer}/>"Print page"</button>
      </div>
    </aside>
    <dialog.ConfirmDialog/>
    <toasts.ToastList/>
  </main>
}
