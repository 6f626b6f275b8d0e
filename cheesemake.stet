// Drives a cheese recipe's steps from the clock and the curd's pH.

pub module

must only panic explicitly

import ./recipes

pub type Hundredths = recipes.Hundredths

pub type Ph = recipes.Ph
pub type Gap = recipes.Gap
pub type Trigger = recipes.Trigger
pub type Step = recipes.Step
pub type Recipe = recipes.Recipe
pub type BadRecipe = recipes.BadRecipe
pub type BadLine = recipes.BadLine
pub type LineProblem = recipes.LineProblem
