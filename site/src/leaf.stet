// The leaf of vellum, with everything that's on it, from the bottom layer up.
import ./board { Board }
import ./cat { Cat }
import ./chronicle { Chapter }
import ./folio { Folio }
import ./geometry { height, square_size, width }
import ./gilding
import ./grid
import ./plot { Subject }
import ./preview { Wash }
import ./regalia { Capital, Frontier, Lands }
import ./roads { Roads }
import ./tabby { Prints }
import ./towers { Towers }
import ./vines { Vines }
import ./waters { Waters }
import ./writing { Initial, Writing }

pub view Leaf(chapter: Chapter, folio: Folio, sought: Subject?) {
  <article class="leaf" aria-label={chapter.title}>
    <h2><writing.Lettering text={chapter.title.lower_ascii()}/></h2>
    <p class="sr-only">{chapter.prose}</p>
    <div class="squares">
      <svg class="pictures" viewBox="0 0 {width} {height}" aria-hidden="true">
        <Ruling/>
        if sought is some(subject) { <Wash folio={folio} subject={subject}/> }
        <Initial letter={chapter.initial()}/>
        <Prints folio={folio}/>
        <Lands folio={folio}/>
        <gilding.Grounds folio={folio}/>
        <Waters plots={folio.plots}/>
        <Roads plots={folio.plots}/>
        <Vines plots={folio.plots}/>
        <Towers plots={folio.plots}/>
        <Frontier folio={folio}/>
        <Capital plots={folio.plots}/>
        <Writing folio={folio}/>
        <gilding.Seals folio={folio}/>
      </svg>
      <Board/>
      <Cat/>
    </div>
  </article>
}

fn upright(column: Int) -> Text { "M{column * square_size} 0 V{height}" }

fn level(row: Int) -> Text { "M0 {row * square_size} H{width}" }

view Ruling() {
  for x in 0..=grid.columns { <path class="rule" d={upright(x)}/> }
  for y in 0..=grid.rows { <path class="rule" d={level(y)}/> }

  uprights = [grid.left_line, grid.right_line].map(x => upright(x))
  levels = [grid.top_line, grid.bottom_line].map(y => level(y))

  <path class="rule margin" d={(uprights + levels).join(" ")}/>
}
