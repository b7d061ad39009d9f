import ./lessons { Lesson }
import ./samples { off_by, sample_link }

test "test 12's right cards are the ticket's" {
  expect Lesson.all[1..].map(lesson => right_card(Job(lesson, 12))) == [
    Card { near: :main_beam, far: :side_lobe, path: :clear },
    Card { near: :side_lobe, far: :side_lobe, path: :clear },
    Card { near: :main_beam, far: :main_beam, path: :blocked },
    Card { near: :main_beam, far: :side_lobe, path: :blocked },
    Card { near: :side_lobe, far: :side_lobe, path: :blocked },
  ]
}

test "the main beam reaches to its null, and a path that loses even 0.8 dB is blocked" {
  job = Job { ..Job(:ridge, 1), link: sample_link(), start: off_by(6, 7) }
  expect right_card(job) == Card { near: :main_beam, far: :side_lobe, path: :clear }
  expect right_card(Job { ..job, start: job.start.after(:far, :lower) }).path == :blocked
}
