// Drives a cheese recipe's steps from the clock and the curd's pH.

pub module

must only panic explicitly

// The ports that a controller provides.
part boards, clocks, probes

// `Batch`, which is what a controller calls. Read its parts in this order.
part batch/starting, batch/running, batch/requests, batch/saving, batch/state, batch/specs

import tasks
import ./cleanups
import ./plans
import ./recipes
import ./records
import ./savers { Saver }
import ./schedules { Cue, Outcome, Schedule }
import ./step_actions { StepActions }

// A controller can also use these types from the private modules.
pub type Hundredths = recipes.Hundredths

pub type Ph = recipes.Ph
pub type Gap = recipes.Gap
pub type Trigger = recipes.Trigger
pub type Step = recipes.Step
pub type Recipe = recipes.Recipe
pub type BadRecipe = recipes.BadRecipe
pub type BadLine = recipes.BadLine
pub type LineProblem = recipes.LineProblem
pub type Plan = plans.Plan
pub type Row = plans.Row
pub type Status = plans.Status
pub type Action = step_actions.Action
pub type ActionFailed = step_actions.ActionFailed
pub type Actions = step_actions.Actions
pub type BadActions = step_actions.BadActions
pub type Save = savers.Save
pub type SaveFailed = savers.SaveFailed
pub type DamagedRecord = records.DamagedRecord
pub type ClockBehind = schedules.ClockBehind
pub type BadConfirmation = schedules.BadConfirmation
pub type BadCorrection = schedules.BadCorrection
