// Something wrong in a family file or a template, in words for whoever wrote it.
pub data Mistake { message: Text, line: Int? = none }

pub fn Mistake.new(message: Str) -> Mistake { Mistake { message } }

// Says which line the mistake is on, unless that's already known.
pub fn Mistake.on_line(self, line: Int) -> Mistake {
  Mistake { message: @message, line: @line else line }
}
