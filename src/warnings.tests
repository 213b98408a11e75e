import ./examples { experiment_of }

fn warnings_for(requests: Str) -> List<Text> {
  experiment = experiment_of("recipe trout\n  sample 2 uL\nrecipe eel from trout\n{requests}")
  find(experiment, layout.assign(experiment))
}

test "an untested sample and a recipe with no blank are pointed out" {
  expect warnings_for("test ford with trout, eel\nblank water with trout")
    == ["sample 'weir' isn't tested", "recipe 'eel' has no blank"]
}

test "a recipe that's only a base needs no blank" {
  expect warnings_for("test all with eel\nblank water with eel") == []
}
