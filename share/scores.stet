// How many answers were right, out of how many.
import json { Json }

pub data Score { right: Int = 0, asked: Int = 0 }

pub Score is Json

pub fn Score.add(edit self, is_right: Bool) {
  @right += Int(is_right)
  @asked += 1
}

// This rounds down, so that only a perfect score is 100.
pub fn Score.percent(self) -> Int? {
  if @asked > 0 { 100 * @right / @asked } else { none }
}

pub table Level | label: Str {
  weak          | "Weak: under 50%"
  shaky         | "Shaky: 50 to 79%"
  solid         | "Solid: 80% or more"
}

pub fn Score.level(self) -> Level? {
  percent = try @percent()
  if percent < 50 { :weak } else if percent < 80 { :shaky } else { :solid }
}

expect Score {}.level() is none and Score { right: 199, asked: 200 }.percent() == 99

expect [49, 50, 79, 80].filter_map(right => Score { right, asked: 100 }.level())
  == [:weak, :shaky, :shaky, :solid]
