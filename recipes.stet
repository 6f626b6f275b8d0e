// A recipe's steps, and what each of them waits for.

import time
import unicode

pub type Hundredths = Decimal(2)
pub type Ph = Hundredths where 0 <= it <= 14
pub type Gap = time.Seconds where it >= 0s

// A gap counts from when the step before completed, or for the first step, from the batch's start.
// A pH step's gap is only an estimate for the plan, and never fires the step.
pub type Trigger = after(Gap) | at_ph(target: Ph, expected: Gap)

pub fn Trigger.gap(self) -> Gap {
  match self {
    :after(gap) => gap
    :at_ph(_, expected) => expected
  }
}

pub data Step { name: Text, trigger: Trigger }

pub type Recipe { pub readonly steps: List<Step> }
  claim is_recipe(@steps)

// There's at least one step, and each step has a name of its own.
spec fn is_recipe(steps: [Step]) -> Bool {
  steps.size > 0 and every index, step in steps {
    not step.name.is_blank() and every earlier in 0..index { steps[earlier].name != step.name }
  }
}

pub type BadRecipe = no_steps | unnamed_step | repeated_name(Text)

BadRecipe is Shown {
  fn text(self) -> Text {
    match self {
      :no_steps => "the recipe has no steps"
      :unnamed_step => "a step has no name"
      :repeated_name(name) => "two steps are named \"{name}\""
    }
  }
}

pub fn Recipe.new(take steps: List<Step>) -> Recipe fails BadRecipe {
  claim succeeds == is_recipe(steps)
  claim if succeeds { result.steps == steps }

  // An empty recipe would report a finished batch without having done anything.
  if steps.is_empty() { fail :no_steps }

  // Actions and retries find their step by its name.
  var names = Set<Text>()
  for index, step in steps {
    invariant every name in names {
      any earlier in 0..index { steps[earlier].name == name }
    }

    if step.name.is_blank() { fail :unnamed_step }
    if names.has(step.name) { fail :repeated_name(step.name) }
    names.add(step.name)
  }

  Recipe { steps }
}

pub type LineProblem = not_a_step | bad_gap(Text) | bad_ph(Text)
pub data BadLine { line_number: Int, problem: LineProblem }

BadLine is Shown {
  fn text(self) -> Text {
    why = match @problem {
      :not_a_step => "write \"NAME: after 10m\" or \"NAME: at pH 6.2, expected after 1h\""
      :bad_gap(text) => "\"{text}\" isn't a length of time, such as 10m or 1h30m"
      :bad_ph(text) => "\"{text}\" isn't a pH from 0 to 14, with at most two decimal places"
    }

    "line {@line_number}: {why}"
  }
}

// Reads a recipe with a step on each line, such as "cut: after 40m" or
// "drain: at pH 6.2, expected after 1h". It skips blank lines, and those that begin with #.
pub fn Recipe.parse(text: Str) -> Recipe fails BadLine | BadRecipe {
  var steps = List<Step>()
  for index, line in with_plain_line_ends(text).lines() {
    if line.is_blank() or unicode.trim(line).starts_with("#") { continue }
    step = parse_step(line) catch problem { fail BadLine { line_number: index + 1, problem } }
    steps.push(step)
  }

  Recipe.new(steps)
}

// `lines` knows only LF and CR LF, so a comment that ended with one of these would hide a step.
const line_ends: List<Text> = ["\r\n", "\r", "\u{b}", "\u{c}", "\u{85}", "\u{2028}", "\u{2029}"]

fn with_plain_line_ends(text: Str) -> Text {
  var plain: Text = text
  for line_end in line_ends { plain = plain.replace(line_end, "\n") }
  plain
}

fn parse_step(line: Str) -> Step {
  (name, rest) = line.cut(':')
  trigger = rest else fail LineProblem.not_a_step
  if name.is_blank() { fail LineProblem.not_a_step }
  Step { name: unicode.trim(name), trigger: parse_trigger(trigger) }
}

fn parse_trigger(text: Str) -> Trigger {
  if text_after("after", text) is some(gap) { return :after(parse_gap(gap)) }

  (condition, estimate) = text.cut(',')
  target = text_after("at pH", condition) else fail LineProblem.not_a_step
  expected = text_after("expected after", estimate else "") else fail LineProblem.not_a_step
  :at_ph(parse_ph(target), parse_gap(expected))
}

fn text_after(keyword: Str, text: Str) -> Text? {
  unicode.trim(try unicode.trim(text).strip_prefix(keyword))
}

fn parse_gap(text: Str) -> Gap {
  duration = time.parse_duration(text) else fail LineProblem.bad_gap(text)
  Gap.of(duration) else fail LineProblem.bad_gap(text)
}

fn parse_ph(text: Str) -> Ph {
  number = Hundredths.read(text) else fail LineProblem.bad_ph(text)
  Ph.of(number) else fail LineProblem.bad_ph(text)
}
