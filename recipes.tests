fn timed(name: Str) -> Step { Step { name, trigger: :after(5m) } }

test "a recipe keeps its steps in order" {
  steps: List<Step> = [timed("cut"), Step { name: "drain", trigger: :at_ph(6.2, 1h) }]
  expect Recipe.new(steps).steps == steps
}

expect Recipe.new([]) fails :no_steps
expect Recipe.new([timed("cut"), timed(" ")]) fails :unnamed_step
expect Recipe.new([timed("turn"), timed("salt"), timed("turn")]) fails :repeated_name("turn")
