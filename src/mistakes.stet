// The words of the notes on a recipe that can't be read. own_lines.stet has to know each wording.

pub type LineMistake =
  | like_a_limit
  | labeled_formula
  | not_a_list
  | unknown_figure(name: Text)
  | unreadable(reason: Text)

pub fn LineMistake.note(self, line_number: Int) -> Text {
  match self {
    :like_a_limit => "Line {line_number} looks like a limit. Give it a line of its own, with only a name, <= or >=, and a number, or put # before it."
    :labeled_formula => "Line {line_number} has a label before its formula. Remove the label, or begin the line with #."
    :not_a_list => "Line {line_number} needs two or more names with commas between."
    :unknown_figure(name) =>
      "Line {line_number} needs a figure with a plain number, such as \"{name}: 1.5\"."
    :unreadable(reason) => "Can't read the formula on line {line_number}: {reason}."
  }
}

pub type FigureMistake = repeated | locked_blank | grouped_twice

pub fn FigureMistake.note(self, name: Str) -> Text {
  match self {
    :repeated => "{name} is given more than once."
    :locked_blank => "{name} is locked, so it needs a number."
    :grouped_twice => "{name} is listed together more than once."
  }
}
