// The folder that holds a group's papers. No other module touches files.
import io
import ./draft { Draft }
import ./paper

// Why the papers can't be used, in words for the secretary.
pub data Problem { message: Text }

pub fn load(folder: Path) -> Draft { read_paper(folder, "draft.txt", text => draft.parse(text)) }

fn read_paper<T: Owned>(folder: Path, name: Str, parse: fn(Str) -> T fails paper.Mistake) -> T {
  contents = io.read_text("{folder}/{name}") catch e { fail Problem { message: "{e.unquoted()}" } }
  parse(contents) catch mistake { fail problem_in(name, mistake) }
}

fn problem_in(name: Str, mistake: paper.Mistake) -> Problem {
  place = if mistake.line is some(line) { "{name}, line {line}" } else { name }
  Problem { message: "{place}: {mistake.message}" }
}
