// One vat and its recipe, which the tests in this folder share. Times are minutes since the start.

import cheesemake { ActionFailed, Actions, Batch, BatchClock, Plan, Recipe, Records, Status, Step }

pub const recipe = """
  rennet: at pH 6.5, expected after 1h
  cut: after 40m
  stir: after 5m
  drain: at pH 6.1, expected after 1h
  """

pub const recipe_without_stir = """
  rennet: at pH 6.5, expected after 1h
  cut: after 40m
  drain: at pH 6.1, expected after 1h
  """

pub port Machines {
  operate(step: Str) fails ActionFailed
}

pub shared type FakeMachines { pub operated: List<Text> = [], pub jam: Text? = none }

pub FakeMachines is Machines {
  fn operate(edit self, step: Str) fails ActionFailed {
    @operated.push(step)
    if @jam is some(reason) { fail ActionFailed { reason } }
  }
}

pub fn actions_for(steps: [Step]) -> Actions {
  var actions = Actions.new()
  for step in steps {
    actions.register(step.name, () => Machines.operate(step.name))
  }

  actions
}

// The actions for this vat's recipe.
pub fn actions_except(left_out: Str = "") -> Actions {
  actions_for(Recipe.parse(recipe).steps.filter(step => step.name != left_out))
}

with cheesemake, Machines = FakeMachines {}

// It isn't the epoch, so that counting from there would show.
pub fn minute(n: Int) -> Moment { Moment.from_seconds(1_800_000_000) + n * 1m }

// Starts a batch that doesn't save.
pub fn start(text: Str) -> Batch {
  BatchClock.time = minute(0)
  parsed = Recipe.parse(text)
  Batch.start(parsed, actions_for(parsed.steps))
}

pub fn start_saving(actions: Actions, text: Str = recipe) -> Batch {
  BatchClock.time = minute(0)
  Batch.start_saving(Recipe.parse(text), actions, Records.save)
}

pub fn tick_at(edit batch: Batch, now: Int) {
  BatchClock.time = minute(now)
  batch.tick()
}

// Starts a batch whose rennet goes in at 0:50.
pub fn start_to_rennet(actions: Actions, text: Str = recipe) -> Batch {
  var batch = start_saving(actions, text)
  BatchClock.time = minute(50)
  batch.feed_ph(6.5)
  batch
}

// Resumes from the last record, as a controller does after it has died.
pub fn resume() -> Batch {
  Batch.resume(Records.saved.last() else panic("nothing was saved"), actions_except(), Records.save)
}

pub fn resume_at(now: Int) -> Batch {
  BatchClock.time = minute(now)
  resume()
}

// Makes a call in which the controller dies, just after an action has done its work.
pub fn die_in_action(call: fn()) {
  saves = Records.saved.size
  call()
  Records.saved.truncate(saves + 1)
}

// Leaves the record of a batch whose controller died in the rennet's action, at 0:50.
pub fn die_in_rennet() {
  var batch = start_saving(actions_except())
  BatchClock.time = minute(50)
  die_in_action(() => batch.feed_ph(6.5))
}

// Leaves the record of a batch with no stir, whose controller died in the cut's action, at 1:30.
pub fn die_in_cut() {
  var batch = start_to_rennet(actions_except(), recipe_without_stir)
  die_in_action(() => tick_at(edit batch, 90))
}

pub fn minutes(plan: Plan) -> List<Int> {
  expect plan.started == minute(0)
  plan.rows.map(row => (row.at - minute(0)) / 1m)
}

pub fn statuses(plan: Plan) -> List<Status> { plan.rows.map(row => row.status) }
pub fn shifts(plan: Plan) -> List<Int> { plan.rows.map(row => row.shift() / 1m) }
