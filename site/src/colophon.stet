// The scribe's last word, on a slip of its own, so that it takes no room from the chronicle.
import ./remarks
import ./writing { Lettering }

pub view Colophon(leaves: Int?) {
  <div aria-live="polite">
    if leaves is some(total) {
      <section class="slip colophon">
        <h2><Lettering text="colophon"/></h2>
        <p>
          "Here ends the Kingdom in the Margin, which I drew when I should have been copying. "
          "Its five charters are sealed, and its five pages bear "
          <b>"{remarks.leaves(total)} of gold"</b>
          ". Pray for the scribe, and forgive the cat. There is ink left, so I shall go on."
        </p>
      </section>
    }
  </div>
}
