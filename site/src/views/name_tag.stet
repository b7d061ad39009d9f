// Says whose test this is, since trainees share computers, and offers anyone else their own.
import ../progress

pub view NameTag(name: Str) {
  live other = progress.book.test_for_newcomer()

  <p class="name-tag">
    <span>"Trainee: "<strong><bdi>{name}</bdi></strong></span>
    if @other is some(number) {
      <a href={progress.test_link(number)}>"Not "<bdi>{name}</bdi>"? Start another test"</a>
    }
  </p>
}
