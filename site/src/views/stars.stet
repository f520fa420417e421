// A row of stars, with those that were earned in gold.
import ../book { most_stars }

pub view Stars(count: Int) {
  <div class="stars" role="img" aria-label="{count} of {most_stars} stars">
    for star in 0..most_stars { <span class.earned={star < count}>"★"</span> }
  </div>
}
