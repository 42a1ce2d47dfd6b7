// What's written on a page's tab.
import ./charters { Standing }
import ./chronicle { Chapter }
import ./ranks
import ./regalia { Charter }

pub view Ribbon(chapter: Chapter, standing: Standing) {
  <span class="ribbon" data-page={chapter.numeral}>
    <span class="numeral">"Page {chapter.numeral}" <Charter is_held={standing.has_charter}/></span>
    <small>" {ranks.rank_for(chapter, standing.gold).title}"</small>
    <span class="sr-only">
      if standing.has_charter { " with its charter" } else { " with no charter" }
    </span>
  </span>
}
