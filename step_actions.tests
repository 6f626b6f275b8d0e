import runs

port Cutter {
  cut()
}

test "run calls an action once, and ends as it did" (reason: Text?) {
  runs.keeping(() => {
    var actions = Actions.new()
    actions.register("cut", () => {
      Cutter.cut()
      if reason is some(why) { fail ActionFailed { reason: why } }
    })

    in_order = StepActions.new([Step { name: "cut", trigger: :after(0s) }], actions)
    expect Cutter.cut never called
    if reason is some(why) {
      expect in_order.run(0) fails ActionFailed { reason: why }
    } else {
      expect in_order.run(0) == :finished
    }

    expect Cutter.cut.calls.size == 1
  })
}
