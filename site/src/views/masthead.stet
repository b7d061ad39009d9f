// The bar along the top, which lists the lessons and their stars, and leads to a sign-off test.
import icons { Icon }
import ../progress
import ../rules/lessons { Lesson }
import ../rules/units { star_row }

pub type Place = lesson(Lesson) | sign_off

pub fn Place.link(self) -> Href {
  match self {
    :lesson(lesson) => progress.lesson_link(lesson)
    :sign_off => progress.sign_off_link
  }
}

// `on.follow` hears a click that would take this tab to a place, and may prevent that.
pub view Masthead(current: Place, on.follow: (Place, PointerEvent)) {
  // Each screen draws this and then takes the focus, which would scroll it out of sight.
  <header class="masthead" on.mount={Window.scroll("html", 0, 0)}>
    <span class="name"><Icon name={icons.satellite_dish}/>"Aiming a Wireless Dish"</span>
    <nav aria-label="Lessons">
      for lesson in Lesson.all {
        stars = progress.book.stars(lesson)
        <a
          href={progress.lesson_link(lesson)}
          aria-current={if current == :lesson(lesson) { "page" }}
          on.click={if not opens_elsewhere(event) { on.follow((:lesson(lesson), event)) }}
        >
          {lesson.title}
          <span class="stars" class.won={stars > 0} role="img" aria-label="{stars} of 3 stars">
            {star_row(stars)}
          </span>
        </a>
      }
    </nav>
    <a
      class="sign-off"
      href={progress.sign_off_link}
      aria-current={if current == :sign_off { "page" }}
      on.click={if not opens_elsewhere(event) { on.follow((:sign_off, event)) }}
    >
      "Sign-off"
    </a>
  </header>
}

fn opens_elsewhere(click: PointerEvent) -> Bool { click.ctrl or click.meta or click.shift }
