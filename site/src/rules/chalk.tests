import ./samples { off_by }

test "each aim keeps its latest reading" {
  var chalk = Chalk()
  expect chalk.best() is none
  chalk.mark(off_by(0, 0), :near, -500)
  chalk.mark(off_by(1, 0), :near, -600)
  chalk.mark(off_by(0, 0), :near, -700)
  best = Mark { pan: 5, tilt: -2, level: -600 }
  expect chalk.best() == best
  expect chalk.all().map(mark => mark.brightness(best)) == [0.5, 1.0]
}

test "old marks are wiped once the other dish or a mast has moved" {
  var chalk = Chalk()
  chalk.mark(off_by(0, 0), :near, -500)
  changed = each(off_by(1, 1), off_by(1, 0).after(:near, :raise), off_by(1, 0).after(:far, :raise))
  chalk.mark(changed, :near, -600)
  expect chalk.all().map(mark => mark.level) == [-600]
}
