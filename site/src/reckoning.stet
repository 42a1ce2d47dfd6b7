// The account of the gold on this leaf.
import ./charters
import ./chronicle { Chapter }
import ./folio { Folio }
import ./gold
import ./plot
import ./ranks { Rank }
import ./regalia { Banner, Charter }

pub view Reckoning(chapter: Chapter, folio: Folio) {
  live leaves = gold.total(folio)
  live rank = ranks.rank_for(chapter, @leaves)

  <section class="slip" aria-label="Gold leaf">
    <div class="purse">
      <strong class="total">"{@leaves}"</strong>
      <div>
        <h2>
          if @leaves == 1 { "leaf of gold" } else { "leaves of gold" }
        </h2>
        <p class="rank">{@rank.title}</p>
      </div>
    </div>
    <progress
      aria-label="Gold toward mastery"
      value={@leaves}
      max={Rank.master.needs(chapter)}
    ></progress>
    <p class="goal">
      if @rank.next() is some(next) {
        "{next.needs(chapter) - @leaves} more to be named {next.title}."
      } else {
        "This page is a masterpiece."
      }
    </p>
    <CharterProgress chapter={chapter} folio={folio}/>
    <ul class="ledger" aria-label="Gold from each word">
      for i, word in folio.words key i {
        subject = word.names else continue
        given = gold.given_by(folio, i)
        <li data-names={subject.name} class.giving={given > 0}>
          if gold.is_sworn(folio, i) {
            <svg viewBox="-6 -7 12 15" role="img" aria-label="sworn"><Banner/></svg>
          }
          {chronicle.bare(word.text)}
          if given > 0 { <b>" {given}"</b> }
        </li>
      }
    </ul>
  </section>
}

view CharterProgress(chapter: Chapter, folio: Folio) {
  live sworn = charters.words_sworn(folio)
  live needed = charters.words_needed(chapter)
  live is_held = charters.is_held(chapter, folio)

  <div class="charter">
    <Charter is_held={@is_held}/>
    <div>
      if @sworn > @needed {
        <p><b>"{@sworn} words sworn ({@needed} needed)"</b></p>
      } else {
        <p><b>"{@sworn} of {@needed} words sworn"</b></p>
      }
      <p>
        if @is_held {
          "This page holds its charter."
        } else if plot.capital(folio.plots) is none {
          "Crown a tower to begin."
        } else {
          "{@needed - @sworn} more for the charter."
        }
      </p>
    </div>
  </div>
}
