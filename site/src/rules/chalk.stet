// Chalk marks on one dish's bracket: what the meter read at each aim that has been tried.
import ./controls { Dish, End, Mast, Pan, Setup, Tilt }

// A mark this far below the best one is as dull as a mark gets.
const faintest = 200

pub data Mark { pan: Pan, tilt: Tilt, level: Int }

// Readings can be compared only while the mast and the other dish stay as they were.
pub type Chalk { marks: Map<(Int, Int), Mark>, taken_with: (Mast, Dish)? }

pub fn Chalk.new() -> Chalk { Chalk { marks: Map(), taken_with: none } }

pub fn Chalk.mark(edit self, setup: Setup, end: End, level: Int) {
  spec pan = setup.dish(end).pan
  spec tilt = setup.dish(end).tilt
  claim @taken_with == (setup.dish(end).mast, setup.dish(end.other()))
  claim @marks.get((pan, tilt)) == Mark { pan, tilt, level }

  // The marks at other aims stay if they can be compared with this one, and are wiped if they
  // can't.
  claim every aim: (Int, Int) {
    aim == (pan, tilt)
      or @marks.get(aim) == if @taken_with == old @taken_with { old @marks.get(aim) } else { none }
  }

  dish = setup.dish(end)
  conditions = (dish.mast, setup.dish(end.other()))
  if @taken_with != conditions { @marks = Map() }
  @taken_with = conditions
  @marks[(dish.pan, dish.tilt)] = Mark { pan: dish.pan, tilt: dish.tilt, level }
}

pub fn Chalk.all(self) -> List<Mark> { @marks.values() }
pub fn Chalk.best(self) -> Mark? { @all().max_by(mark => mark.level) }

// Returns a share from 0 to 1. The best mark is always the brightest, even if it's on a side lobe.
pub fn Mark.brightness(self, best: Mark) -> F64 {
  1.0 - F64(min(best.level - @level, faintest)) / F64(faintest)
}
