// A recipe's steps, and what each of them waits for.

pub type Hundredths = Decimal(2)
pub type Ph = Hundredths where 0 <= it <= 14
pub type Gap = Duration where it >= 0s

// A gap counts from when the step before completed, or for the first step, from the batch's start.
// A pH step's gap is only an estimate for the plan, and never fires the step.
pub type Trigger = after(Gap) | at_ph(target: Ph, expected: Gap)

pub fn Trigger.gap(self) -> Gap {
  match self {
    :after(gap) => gap
    :at_ph(_, expected) => expected
  }
}

pub data Step { name: Text, trigger: Trigger }

// It has at least one step, and each step has a name of its own.
pub type Recipe { pub readonly steps: List<Step> }

pub type BadRecipe = no_steps | unnamed_step | repeated_name(Text)

BadRecipe is Shown {
  fn text(self) -> Text {
    match self {
      :no_steps => "the recipe has no steps"
      :unnamed_step => "a step has no name"
      :repeated_name(name) => "two steps are named \"{name}\""
    }
  }
}

pub fn Recipe.new(take steps: List<Step>) -> Recipe fails BadRecipe {
  // An empty recipe would report a finished batch without having done anything.
  if steps.is_empty() { fail :no_steps }

  // Actions and retries find their step by its name.
  var names = Set<Text>()
  for step in steps {
    if step.name.is_blank() { fail :unnamed_step }
    if names.has(step.name) { fail :repeated_name(step.name) }
    names.add(step.name)
  }

  Recipe { steps }
}
