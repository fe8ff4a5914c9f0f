// Why filling highlights by the list of dead pixels gives the model's grid.

part of mending

spec fn Mended.sees(self, index: Int, step: Step, wanted: Brightness, balance: Balance) -> Bool {
  0 <= index < @repairs.size
    and sees(@grid(balance), @place(index).0, @place(index).1, step.dx, step.dy, wanted)
}

spec fn Mended.sees_along(
  self,
  index: Int,
  lines: [Step],
  wanted: Brightness,
  balance: Balance,
) -> Bool {
  0 <= index < @repairs.size and any step in lines {
    sees_either_way(@grid(balance), @place(index).0, @place(index).1, step.dx, step.dy, wanted)
  }
}

spec fn Mended.are_answers(
  self,
  answers: [Bool?],
  step: Step,
  wanted: Brightness,
  balance: Balance,
) -> Bool {
  answers.size == @repairs.size and every index in 0..answers.size {
    if answers[index] is some(answer) { answer == @sees(index, step, wanted, balance) }
  }
}

spec fn Mended.sees_nothing_dim(self, index: Int, balance: Balance) -> Bool {
  0 <= index < @repairs.size and sees_nothing_dim(@grid(balance), @place(index).0, @place(index).1)
}

spec fn Mended.sees_own_color(self, index: Int, balance: Balance) -> Bool {
  0 <= index < @repairs.size and sees_own_color(@grid(balance), @place(index).0, @place(index).1)
}

spec fn Mended.sees_own_color_in_row_and_column(self, index: Int, balance: Balance) -> Bool {
  0 <= index < @repairs.size
    and sees_own_color_in_row_and_column(@grid(balance), @place(index).0, @place(index).1)
}

// The picked pixels before `end` have been given the white level, and nothing else changed.
spec fn has_saturated(
  before: Mended,
  after: Mended,
  picked: [Bool],
  end: Int,
  balance: Balance,
) -> Bool {
  is_same_list(before, after)
    and picked.size == before.repairs.size
    and every index in 0..picked.size {
      color = color_of(before.frame.pattern, before.place(index).0, before.place(index).1)
      if index < end and picked[index] {
        after.is_mended(index) and after.repairs[index].sample == balance.ramp_for(color).white
      } else {
        after.repairs[index] == before.repairs[index]
      }
    }
}

proof fn fills_once(start: Mended, once: Mended, picked: [Bool], balance: Balance) {
  require has_saturated(start, once, picked, picked.size, balance)
  require every index in 0..picked.size {
    not start.is_mended(index)
      and picked[index]
        == (start.sees_nothing_dim(index, balance) and start.sees_own_color(index, balance))
  }

  claim identical(once.grid(balance), filled_once(start.grid(balance)))

  prove every y in 0..start.frame.height {
    every x in 0..start.frame.width {
      once.grid(balance).at(x, y) == filled_once(start.grid(balance)).at(x, y)
    }
  } by {
    if start.find_dead(x, y) is some(index) { dead_sample(once, index, balance) }
  }
}

proof fn fills_twice(start: Mended, once: Mended, after: Mended, picked: [Bool], balance: Balance) {
  require is_same_list(start, once), identical(once.grid(balance), filled_once(start.grid(balance)))
  require has_saturated(once, after, picked, picked.size, balance)
  require every index in 0..picked.size {
    not start.is_mended(index)
      and picked[index]
        == (not once.is_mended(index)
          and start.sees_nothing_dim(index, balance)
          and once.sees_own_color_in_row_and_column(index, balance))
  }

  claim identical(after.grid(balance), filled(start.grid(balance)))

  prove every y in 0..start.frame.height {
    every x in 0..start.frame.width {
      after.grid(balance).at(x, y) == filled(start.grid(balance)).at(x, y)
    }
  } by {
    if start.find_dead(x, y) is some(index) {
      dead_sample(once, index, balance)
      dead_sample(after, index, balance)
    }
  }

  same_samples(after.grid(balance), filled(start.grid(balance)))
}
