// A row of stars, with those that were earned solid gold, and the rest hollow.
import ../book { most_stars }

pub view Stars(count: Int) {
  <div class="stars" role="img" aria-label="{count} of {most_stars} stars">
    for star in 0..most_stars {
      if star < count { <span class="earned">"★"</span> } else { <span>"☆"</span> }
    }
  </div>
}
