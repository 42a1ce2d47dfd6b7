// The tools on the desk.
import icons { Icon }
import widgets/dialog
import ./board
import ./cat
import ./desk
import ./pen
import ./regalia { Crown }
import ./roads { Road, Snail }
import ./tabby { Saucer }
import ./tools { Tool }
import ./towers { Tower }
import ./vines { Vine }
import ./waters { Island, PondLife, Water }

action offer_fresh_start() {
  skip if running

  is_sure = await dialog.confirm(
    "Scrape this page back to its first doodles?",
    detail: "Undo can bring your work back, until you reload or close this tab, or change this page's pictures in another.",
    accept: "Scrape it",
    is_destructive: true,
  )
  if is_sure { desk.start_afresh() }
}

pub view Paints() {
  <div class="tools" role="group" aria-label="Tools">
    for tool in Tool.all {
      <button class="plain" aria-pressed={tool == pen.tool} on.click={pen.pick_up(tool)}>
        <svg viewBox="-24 -24 48 48" aria-hidden="true"><Sample tool={tool}/></svg>
        {tool.label}
      </button>
    }
  </div>
  <div class="actions">
    <button disabled={not desk.can_undo} on.click={desk.undo()}>
      <Icon name={icons.undo_2}/>"Undo"
    </button>
    <button disabled={not desk.can_redo} on.click={desk.redo()}>
      <Icon name={icons.redo_2}/>"Redo"
    </button>
    <button on.click={board.show_hint()}><Icon name={icons.sparkles}/>"Hint"</button>
    <button disabled={cat.visit.running} on.click={cat.visit()}>
      <Icon name={icons.cat}/>"Call the cat"
    </button>
    <button on.click={offer_fresh_start()}><Icon name={icons.eraser}/>"Start afresh"</button>
  </div>
}

// What a tool draws, about the origin.
pub view Sample(tool: Tool) {
  if tool is :pond | :island {
    <g transform="translate(-20 -20)"><Water squares={[0]}/></g>
  }
  match tool {
    :vine => <Vine shape={:lone} hue={0}/>
    :tower => <Tower joined={[]} fashion={0}/>
    :pond => <PondLife dweller={:goose}/>
    :road => {
      <Road shape={:lone}/>
      <Snail breed={1}/>
    }
    :island => <Island is_bare={true}/>
    :crown => <g transform="scale(1.5)"><Crown/></g>
    :saucer => <g transform="translate(0 -7)"><Saucer/></g>
    :knife => <g class="knife" transform="rotate(40)">
      <path class="blade" d="M-3 2 V-23 Q9 -12 4 2 Z"/>
      <path class="haft" d="M-3.5 2 H4.5 L3 5 V20 Q0 24 -3 20 Z M0 9 v0.5 M0 16 v0.5"/>
    </g>
  }
}
