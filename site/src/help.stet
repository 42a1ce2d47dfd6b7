// The rules, in a dialog.
import icons { Icon }
import widgets/dialog
import widgets/shortcuts
import ./charters
import ./chronicle { Chapter }
import ./folio { max_prints }
import ./keys

pub view Help() {
  var is_open = false

  <button on.click={@is_open = true}><Icon name={icons.scroll_text}/>"How to play"</button>
  if @is_open {
    <dialog.Dialog class="light slip rules" aria-label="The rules" on.close={@is_open = false}>
      <h2 tabindex="-1" autofocus>"How to waste an afternoon"</h2>
      <Rules/>
      <details>
        <summary>"Keys"</summary>
        <p>"Tab to the squares, move with the arrow keys, and draw with Enter."</p>
        <shortcuts.Sheet commands={keys.commands}/>
      </details>
      <button class="primary" on.click={@is_open = false}>"Back to the page"</button>
    </dialog.Dialog>
  }
}

view Rules() {
  <p>
    <b>"Draw. "</b>
    "Pick a tool and press a square, or drag the mouse across several. Neighbors join up."
  </p>
  <p>
    <b>"Mind the words. "</b>
    "A picture pushes the later words along. If any would fall off the page, it's refused. "
    "The margins, outside the red lines, are always yours."
  </p>
  <p>
    <b>"Earn gold. "</b>
    "A picture earns a leaf for each colored word that names it, in a square above, below or to "
    "either side. Corners don't count, and when a word moves away its gold goes too. "
    "It pays to work from the top."
  </p>
  <p>
    <b>"Crown a tower. "</b>
    "Each page has one crown. Move it as you please. The knife takes it before its tower, and a "
    "vine, pond or road over that tower removes both."
  </p>
  <p>
    <b>"Join up the realm. "</b>
    "It spreads from the crown across sides, never corners: from any picture to its own kind, "
    "from a road to anything, and from a tower or water to a road. So a vine leads only to vines. "
    "Ponds and islands are both water, and a picture on an island is both kinds. The realm has a "
    "line round it, and each of its pictures flies a banner."
  </p>
  <p>
    <b>"Take tribute. "</b>
    "A word is sworn while it gilds a picture in the realm, and has a banner in the ledger. Each "
    "sworn word pays the crowned tower one more leaf, or two if that tower is on an island."
  </p>
  <p>
    <b>"Win the charters. "</b>
    "A page holds its charter while enough words are sworn: "
    "{Chapter.all.map(it => "{charters.words_needed(it)} on page {it.numeral}").join(", ")}. "
    "Its tab then shows a sealed sheet. Hold all five, and a colophon closes the book."
  </p>
  <p>
    <b>"Humor the cat. "</b>
    "She steps only where there's no picture or writing, so leave her a way in. Raise an island "
    "on a print, and what you build there earns double. Only her last {max_prints} prints stay."
  </p>
  <p>
    <b>"Tempt her with milk. "</b>
    "Put the saucer on a bare square that she can walk to. She comes at once from the page's edge, "
    "drinks, and leaves one print there. A new saucer replaces the old, and turning the page takes "
    "it away."
  </p>
}
