import time

fn timed(name: Str) -> Step { Step { name, trigger: :after(5m) } }

test "a recipe keeps its steps in order" {
  steps: List<Step> = [timed("cut"), Step { name: "drain", trigger: :at_ph(6.2, 1h) }]
  expect Recipe.new(steps).steps == steps
}

expect Recipe.new([]) fails :no_steps
expect Recipe.new([timed("cut"), timed(" ")]) fails :unnamed_step
expect Recipe.new([timed("turn"), timed("salt"), timed("turn")]) fails :repeated_name("turn")

test "a recipe is read from text" {
  text = "\u{feff}# Cheddar\r\n\r\ncut: after 40m\r\n  turn #1 :at pH 6.2 ,  expected after 1h 30m"
  expect Recipe.parse(text).steps == [
    Step { name: "cut", trigger: :after(40m) },
    Step { name: "turn #1", trigger: :at_ph(6.2, 90m) },
  ]
}

test "a comment doesn't swallow the step after a soft line break" {
  text = "# Heat first\u{2028}heat: after 5m\ncut: after 40m"
  expect Recipe.parse(text).steps.map(step => step.name) == ["heat", "cut"]
}

test "a word processor's spaces are trimmed like plain ones" {
  space = each("\u{a0}", "\u{202f}", "\u{3000}")
  text = "_# salt: after 1m\n_cut_:_after_5m_\ndrain:_at pH_6.2_,_expected after_1h_"
  expect Recipe.parse(text.replace("_", space)).steps
    == [timed("cut"), Step { name: "drain", trigger: :at_ph(6.2, 1h) }]
}

expect Recipe.parse("\u{a0}# salt: after 1m\ncut\u{a0}: after 5m").steps == [timed("cut")]

// All that Unicode says must end a line.
table Ending          | characters: Str {
  lf                  | "\n"
  cr_lf               | "\r\n"
  cr                  | "\r"
  vertical_tab        | "\u{b}"
  form_feed           | "\u{c}"
  next_line           | "\u{85}"
  line_separator      | "\u{2028}"
  paragraph_separator | "\u{2029}"
}

type Written = step | comment | blank

test "every step that a maker sees on a line is read" (lines: List<(Written, Ending)>) {
  var text = "", steps = List<Step>()
  for index, (written, ending) in lines {
    match written {
      :step => {
        text.add("step {index}: after 5m")
        steps.push(timed("step {index}"))
      }
      :comment => text.add("# not now: after 1m")
      :blank => text.add(" ")
    }

    text.add(ending.characters)
  }

  expect Recipe.parse(text + "last: after 5m").steps == steps + [timed("last")]
  expect Recipe.parse(text + "oops") fails BadLine {
    line_number: lines.size + 1,
    problem: :not_a_step,
  }
}

test "any trigger reads back as it was written" (trigger: Trigger) {
  text = match trigger {
    :after(gap) => "after {time.format_duration(gap)}"
    :at_ph(target, gap) => "at pH {target}, expected after {time.format_duration(gap)}"
  }

  expect Recipe.parse("cut: {text}").steps == [Step { name: "cut", trigger }]
}

// Returns what's wrong with a line, when it's the third of a recipe.
fn problem_with(line: Str) -> LineProblem? {
  _ = Recipe.parse("stir: after 1m\n\n{line}") catch BadLine(bad) {
    expect bad.line_number == 3
    return bad.problem
  }

  none
}

test problem_with {
  "cut: after 0s"                       => none
  "cut after 40m"                       => :not_a_step
  ": after 40m"                         => :not_a_step
  "cut: soon"                           => :not_a_step
  "cut: at pH 6.2"                      => :not_a_step
  "cut: after 40"                       => :bad_gap("40")
  "cut: after -5m"                      => :bad_gap("-5m")
  "cut: after 5m, at pH 6"              => :bad_gap("5m, at pH 6")
  "cut: at pH 6.2, expected after"      => :bad_gap("")
  "cut: at pH 62, expected after 1h"    => :bad_ph("62")
  "cut: at pH 14, expected after 1h"    => none
  "cut: at pH 0, expected after 0s"     => none
  "cut: at pH 14.01, expected after 1h" => :bad_ph("14.01")
  "cut: at pH -0.01, expected after 1h" => :bad_ph("-0.01")
  "cut: after -1us"                     => :bad_gap("-1us")
  "cut: at pH -1, expected after 1h"    => :bad_ph("-1")
  "cut: at pH 6.205, expected after 1h" => :bad_ph("6.205")
  "cut: at pH 6,2, expected after 1h"   => :not_a_step
}

expect Recipe.parse("# Nothing yet\n") fails BadRecipe.no_steps
expect Recipe.parse("turn: after 1h\nturn : after 2h") fails BadRecipe.repeated_name("turn")

expect "{BadLine { line_number: 3, problem: :bad_gap("40") }}"
  == `line 3: "40" isn't a length of time, such as 10m or 1h30m`

test "each problem says what to mend" {
  expect "{BadRecipe.no_steps}" == "the recipe has no steps"
  expect "{BadRecipe.unnamed_step}" == "a step has no name"
  expect "{BadRecipe.repeated_name("cut")}" == `two steps are named "cut"`
  expect "{BadLine { line_number: 1, problem: :not_a_step }}"
    == `line 1: write "NAME: after 10m" or "NAME: at pH 6.2, expected after 1h"`
  expect "{BadLine { line_number: 2, problem: :bad_ph("62") }}"
    == `line 2: "62" isn't a pH from 0 to 14, with at most two decimal places`
}
