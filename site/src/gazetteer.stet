// The list of the kingdom's chief places.
import ./places
import ./plot { Plots }

const most_listed = 7

pub view Gazetteer(plots: Plots) {
  live all = places.survey(plots)
  live unlisted = max(0, @all.size - most_listed)

  <section class="slip gazetteer">
    <h2>"The kingdom so far"</h2>
    <ul>
      for i, place in @all[..@all.size - @unlisted] key i {
        <li>
          <span data-names={place.subject.name}>"{place.name} "</span>
          <small>{place.size.with_noun("acre", "acres")}</small>
        </li>
      }
    </ul>
    if @all.is_empty() { <p>"Nothing but words. The abbot would be pleased."</p> }
    if @unlisted > 0 {
      <p>"and {@unlisted.with_noun("lesser place", "lesser places")}"</p>
    }
  </section>
}
